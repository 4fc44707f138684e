// A piece of advice, tied to the season that it was given for.
import ./advice { Aim, will_do }
import ./bats { Bat }
import ./moves { Move, after_moves }
import ./regrouping { after_moving }
import ./season { Season, is_reseated }

pub type Steps = reseat(moves: List<Move>) | regroup(movers: List<Bat>)

pub type Plan { pub readonly before: Season, pub readonly steps: Steps, pub readonly after: Season }
  // It makes just the moves that it lists. It feeds nobody, ends no night and releases nobody.
  claim match @steps {
    :reseat(moves) => is_reseated(@before, @after)
      and if after_moves(@before.tonight.seating, moves) returns seating {
        @after.tonight.seating == seating
      }
    :regroup(movers) => (@after.seed, @after.past, @after.tonight)
        == (@before.seed, @before.past, @before.tonight)
      and @before.stage is :choosing(groups)
      and @after.stage is :choosing(split)
      and regrouping.comes_of(split, groups, movers)
  }

pub fn for_tonight(before: Season, aim: Aim) -> Plan? {
  // The dawn that the page foresees afterward meets the aim, with no bat shorter and no feed spent.
  claim if result is some(plan)
      and before.latest_dawn() returns now
      and plan.after.latest_dawn() returns dawn {
    plan.before == before and will_do(dawn, now, aim) and dawn.night.feed == now.night.feed
  }

  claim if before.stage is :night
      and advice.fewest_moves(before.latest_dawn(), aim) is some(moves) {
    result is some(plan) and plan.steps == :reseat(moves)
  } else {
    result is none
  }

  if before.stage is not :night { return none }
  moves = try advice.fewest_moves(before.latest_dawn(), aim)
  var after = before
  after.reseat(after_moves(before.tonight.seating, moves))
  proof season.reseating_leaves_the_night_alone(before, after)
  Plan { before, steps: :reseat(moves), after }
}

pub fn for_release(before: Season) -> Plan? {
  claim if before.stage is :choosing(groups) {
    result is some(plan)
      and plan.before == before
      and plan.steps == :regroup(regrouping.fewest_movers(groups, before.latest_dawn().roost.bonds))
  } else {
    result is none
  }

  :choosing(groups) = before.stage else return none
  movers = regrouping.fewest_movers(groups, before.latest_dawn().roost.bonds)
  var after = before
  after.resplit(after_moving(groups, movers))
  Plan { before, steps: :regroup(movers), after }
}

// Neither of these touches any season but the one that it's meant for.

pub fn Plan.carry_out(self, edit played: Season) {
  claim played == if old played == @before { @after } else { old played }

  if played == @before { played = @after }
}

pub fn Plan.undo(self, edit played: Season) {
  claim played == if old played == @after { @before } else { old played }

  if played == @after { played = @before }
}
