// Tabs share one save, and one that has fallen behind can't overwrite it.
import test_tabs { BrowserTab, css, open_tab }
import ./helpers {
  after_nights, click_each, let_them_go, open_saved, released, save_unheard, saved_in, swap,
}

with test_tabs

test "two tabs keep one season, and one supply of feed" {
  (first, second) = (open_tab("/"), open_tab("/"))
  first.click("Hand feed Bruma")
  second.click("Hand feed Dulce")
  second.click("Wait for dawn")
  expect first.is_visible("Feed: 4 left")
  expect first.texts(css(".entry")) == ["You gave Bruma 1 portion", "You gave Dulce 1 portion"]
}

test "a tab that missed the dawn can't spend the night again" {
  tab = open_tab("/")
  var elsewhere = Season(1)
  elsewhere.wait_for_dawn()
  save_unheard(tab, elsewhere)
  tab.click("Wait for dawn")
  expect tab.is_visible("On to night 2")
}

test "a tab that's behind doesn't end a night that the keeper hasn't seen" {
  tab = open_tab("/")
  save_unheard(tab, after_nights(1, 5))
  tab.click("Wait for dawn")
  expect saved_in(tab) == after_nights(1, 5) and tab.is_visible("Night 6: Full moon")

  // It has caught up now.
  tab.click("Wait for dawn")
  expect tab.is_visible("On to night 7")
}

test "an old report doesn't erase the season that has been started since" {
  tab = open_saved(released(1))
  save_unheard(tab, after_nights(2, 5))
  make(tab, :next_season)
  expect saved_in(tab) == after_nights(2, 5) and tab.is_visible("Night 6: Full moon")
}

// Every way to change the season.
type Gesture =
  | swap_bats
  | push_perches
  | hand_feed
  | take_back
  | wait_for_dawn
  | leave_dawn
  | regroup
  | release
  | start_over
  | try_again
  | next_season

// A season on whose screen the gesture can be made.
fn ready_for(gesture: Gesture, seed: season.Seed) -> Season {
  var ready = match gesture {
    :regroup | :release => after_nights(seed, 12)
    :try_again | :next_season => released(seed)
    else => after_nights(seed, 1)
  }

  if gesture == :take_back { ready.hand_feed(:haba) }
  if gesture == :leave_dawn { ready.wait_for_dawn() }
  ready
}

fn make(tab: BrowserTab, gesture: Gesture) {
  match gesture {
    :swap_bats => swap(tab, :alba, :isla)
    :push_perches => tab.click("Push the first two perches together")
    :hand_feed => tab.click("Hand feed Haba")
    :take_back => tab.click("Take back from Haba")
    :wait_for_dawn => tab.click("Wait for dawn")
    :leave_dawn => tab.click("On to night 3")
    :regroup => tab.click("Move Alba to the other site")
    :release => let_them_go(tab)
    :start_over => click_each(tab, ["Start over", "Back to night 1"])
    :try_again => click_each(tab, ["Try this one again", "Back to night 1"])
    :next_season => click_each(tab, ["Start a new season", "On to the next season"])
  }
}

test "each gesture changes the season that's on the screen" {
  set_time_limit(120s)
  gesture = each(Gesture.all)
  tab = open_saved(ready_for(gesture, 1))
  make(tab, gesture)
  expect saved_in(tab) is some(saved) and saved != ready_for(gesture, 1)
}

test "no gesture changes a season that isn't, even at the same stage" {
  set_time_limit(120s)
  gesture = each(Gesture.all)
  tab = open_saved(ready_for(gesture, 1))
  save_unheard(tab, ready_for(gesture, 2))
  make(tab, gesture)
  expect saved_in(tab) == ready_for(gesture, 2)
}

test "a dawn doesn't come to a night whose bats were moved unseen" {
  tab = open_tab("/")
  var moved = Season(1)
  moved.swap(:canela, :alba)
  save_unheard(tab, moved)
  tab.click("Wait for dawn")
  expect saved_in(tab) == moved
}

test "dragging a perch moves neither of its gaps in a season that isn't on the screen" {
  tab = open_tab("/")
  tab.set_reduced_motion(true)
  save_unheard(tab, after_nights(1, 5))
  tab.point_at(css("#roost"), 546.0, 156.0)
  tab.pointer_down()
  for x in [570.0, 600.0] { tab.point_at(css("#roost"), x, 156.0) }
  tab.pointer_up()
  expect saved_in(tab) == after_nights(1, 5) and tab.is_visible("Night 6: Full moon")
}
