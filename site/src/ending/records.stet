// A table of what each bat did over the season.
import fields
import extra/data_table { column }
import ../art/bat { Portrait }
import ../rules/bats { Bat }
import ../rules/roost { Dawn }
import ../rules/sharing { given, received }

data Record { bat: Bat, missed: Int, gave: Int, was_given: Int, hand_fed: Int, stays: Int }

Record is fields.Fields

fn record_of(bat: Bat, dawns: [Dawn]) -> Record {
  Record {
    bat,
    missed: dawns.count(dawn => dawn.night.missed.has(bat)),
    gave: dawns.sum(dawn => given(dawn.gifts, bat)),
    was_given: dawns.sum(dawn => received(dawn.gifts, bat)),
    hand_fed: dawns.sum(dawn => dawn.night.hand_fed.count(fed => fed == bat)),
    stays: dawns.count(dawn => dawn.roost.in_care.has(bat)),
  }
}

pub view Records(dawns: List<Dawn>) {
  live records = Bat.all.map(bat => record_of(bat, dawns))
  live columns = [
    column("bat", "Bat"),
    column("missed", "Failed hunts", numeric: true),
    column("gave", "Portions given", numeric: true),
    column("was_given", "Portions received", numeric: true),
    column("hand_fed", "Fed by hand", numeric: true),
    column("stays", "Stays in care", numeric: true),
  ]
  live table =
    data_table.table(@records, record => record.bat.name, @columns, default_sort: "-gave")

  <section class="panel records">
    <h3>"The season, bat by bat"</h3>
    <data_table.Table table={@table} label="The season, bat by bat" cards={false} class="pin-first">
      view cell(record, field) {
        match field {
          "bat" => <span class="who"><Portrait bat={record.bat}/>{record.bat.label}</span>
          else => "{@table.cell_text(record, field)}"
        }
      }
    </data_table.Table>
  </section>
}
