// The layout that suits the window and the perches as they are now.
import ../game
import ../rules/bats { Bat }
import ./layout { Layout, Point }

const narrow_screen = "(max-width: 640px)"

pub var is_narrow = Window.matches_media(narrow_screen)

pub live shape = Layout { is_narrow: @is_narrow, is_closed: game.dawn.seating.is_closed }

pub fn home_of(bat: Bat) -> Point { @shape.place(game.dawn.seating.place_of(bat)) }

task follow_window {
  loop {
    await Window.wait_for(["resize"])
    @is_narrow = Window.matches_media(narrow_screen)
  }
}
