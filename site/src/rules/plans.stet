// A piece of advice, tied to the season that it was given for.
import ./advice { Aim }
import ./bats { Bat, bat_count }
import ./moves { Move }
import ./regrouping { destination }
import ./season { Season }

pub type Steps = reseat(moves: List<Move>) | regroup(movers: List<Bat>)

pub type Plan { pub readonly before: Season, pub readonly steps: Steps, pub readonly after: Season }

// There's none if no seating will do, or if it isn't night.
pub fn for_tonight(before: Season, aim: Aim) -> Plan? {
  if before.stage is not :night { return none }
  moves = try advice.fewest_moves(before.latest_dawn(), aim)
  var after = before
  for move in moves {
    match move {
      :swap(bat, other) => after.swap(bat, other)
      :set_gap(gap, is_closed) => after.set_gap(gap, is_closed)
    }
  }

  Plan { before, steps: :reseat(moves), after }
}

// There's one just while the groups are being chosen.
pub fn for_release(before: Season) -> Plan? {
  :choosing(groups) = before.stage else return none
  movers = regrouping.fewest_movers(groups, before.latest_dawn().roost.bonds)
  var after = before
  for bat in movers { after.regroup(bat, destination(groups, bat), bat_count) }
  Plan { before, steps: :regroup(movers), after }
}

pub fn Plan.carry_out(self, edit season: Season) {
  if season == @before { season = @after }
}

pub fn Plan.undo(self, edit season: Season) {
  if season == @after { season = @before }
}
