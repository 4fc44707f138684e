import random
import test_tabs { css }
import ../helpers { open_saved }
import ../rules/bats { Bat }
import ../rules/keeper
import ../rules/season { Season, Seed }
import ../scene/layout { Layout }

// The storm of a well kept season, whose bats have many friends, with the perches together.
fn storm(seed: Seed) -> Season {
  var kept = Season(seed)
  for choices in keeper.play(seed, true).past[..10] {
    kept.reseat(choices.seating)
    for bat in choices.hand_fed { kept.hand_feed(bat) }
    kept.wait_for_dawn()
    kept.leave_dawn()
  }

  for gap in 0..2 { kept.set_gap(gap, true) }
  kept
}

fn legs(course: Course) -> List<(Point, Point)> {
  List.filled_by(course.corners.size - 1, at => (course.corners[at], course.corners[at + 1]))
}

fn passes_through(leg: (Point, Point), badge: Point) -> Bool {
  overlap(leg.0.x, leg.1.x, badge.x - 44.0, badge.x + 44.0)
    and overlap(leg.0.y, leg.1.y, badge.y - 11.0, badge.y + 11.0)
}

test "in a storm, each stream has its own lane, and keeps clear of other bats' badges" {
  set_time_limit(120s)
  seed = each(1..=6)
  var rng = random.new(seed), played = storm(seed)
  shape = Layout { is_narrow: false, is_closed: [true, true] }
  for _ in 0..50 {
    played.swap(Bat.all[rng.below(9)], Bat.all[rng.below(9)])
    home = Bat.all.map(bat => shape.place(played.tonight.seating.place_of(bat)))
    spans = played.latest_dawn().gifts
      .map(gift => Span { gift, from: home[Int(gift.giver)], to: home[Int(gift.taker)] })
    plotted = courses(spans, shape.stream_room())
    expect plotted.size == spans.size
    for course in plotted {
      expect course.corners.all(corner => corner.y < shape.height())
      for other in plotted.filter(other => other != course) {
        (lane, other_lane) = (legs(course)[1], legs(other)[1])
        expect (lane.0.y - other_lane.0.y).abs() >= 10.0
          or not overlap(lane.0.x, lane.1.x, other_lane.0.x, other_lane.1.x)
        expect other.gift.giver == course.gift.giver
          or not legs(other).any(leg => passes_through(leg, course.badge))
      }
    }
  }
}

test "on a phone, two streams that climb the same aisle run side by side" {
  shape = Layout { is_narrow: true, is_closed: [true, true] }
  gift = Gift { giver: :alba, taker: :bruma, portions: 1 }
  spans = [0, 1].map(at => Span { gift, from: shape.place(at), to: shape.place(at + 3) })
  aisles = courses(spans, shape.stream_room()).map(course => course.corners[2].x)
  expect (aisles[0] - aisles[1]).abs() == 15.0
}

test "each badge hangs under its giver, names her taker, and covers no other" with test_tabs {
  set_time_limit(120s)
  stormy = storm(each(4, 6))
  tab = open_saved(stormy)
  tab.set_reduced_motion(true)
  tab.resize(each(390, 1280), 800)
  boxes = tab.bounding_boxes(css(".gift-badge rect"))
  expect boxes.size == stormy.latest_dawn().gifts.size and boxes.size >= 5
  for gift in stormy.latest_dawn().gifts {
    badge = "[data-badge={gift.giver.name}-{gift.taker.name}]"
    expect tab.texts(css(badge)) == ["to {gift.taker.label}"]
    expect tab.count(css("{badge} .portion")) == gift.portions
    box = tab.bounding_box(css("{badge} text"))
    giver = tab.bounding_box(css("[data-bat={gift.giver.name}] .spot"))
    expect giver.x < box.x and box.x + box.width < giver.x + giver.width + 4.0
    expect (box.y - (giver.y + giver.height)).abs() < 20.0
    expect boxes.count(other => other.overlaps(box)) == 1
  }
}
