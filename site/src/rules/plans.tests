import random
import ../helpers { after_nights }

test "a plan for the night meets its aim, spends no feed, leaves nobody shorter, and can be undone" {
  set_time_limit(120s)
  seed = each(1..=6)
  var rng = random.new(seed), played = Season(seed), taken = 0
  while played.stage is :night {
    for bat in Bat.all { played.swap(bat, Bat.all[rng.below(9)]) }
    played.hand_feed(Bat.all[rng.below(9)])
    now = played.latest_dawn()
    for aim in advice.aims_at(now) {
      plan = for_tonight(played, aim) else continue
      var followed = copy played
      plan.carry_out(edit followed)
      dawn = followed.latest_dawn()
      expect plan.steps is :reseat(moves) and dawn == advice.dawn_after(now, moves)
      expect advice.is_answer(dawn, now, aim) and dawn.roost.feed == now.roost.feed
      plan.undo(edit followed)
      expect followed == played
      taken += 1
    }

    played.wait_for_dawn()
    played.leave_dawn()
  }

  expect taken > 0
}

test "a plan does nothing to a season that it wasn't given for" {
  plan = for_tonight(after_nights(1, 2), :reach_tomorrow(:fresa)) else panic("one move saves her")
  var fed = each(copy plan.before, copy plan.after)
  fed.hand_feed(:greta)
  var tried = copy fed
  plan.carry_out(edit tried)
  plan.undo(edit tried)
  expect tried == fed
}

test "a plan for the release moves the bats, and releases nobody" {
  var season = after_nights(1, 12)
  plan = for_release(season) else panic("the groups are being chosen")
  expect plan.steps == :regroup([:fresa, :greta])
  plan.carry_out(edit season)
  expect season.stage is :choosing(groups)
    and groups.at(:fig) == [:alba, :bruma, :eco, :haba, :fresa]
    and groups.at(:well) == [:canela, :dulce, :isla, :greta]
}

test "each kind of plan belongs to its own stage" {
  expect for_release(after_nights(1, 11)) is none
  expect for_tonight(after_nights(1, 12), :reach_tomorrow(:greta)) is none
}
