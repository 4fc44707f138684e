// Whether to tell the keeper that her saved season couldn't be read.
import ./fleeting { until_next_move }
import ./saving

// A link may save its own season over the lost one at once, and she still has to be told.
var was_lost_on_opening = until_next_move(saving.is_standing_in)

// This is for good, even if the save is damaged again.
var is_dismissed = false

pub live needs_notice =
  not @is_dismissed and (saving.is_standing_in or (@was_lost_on_opening.value() else false))

pub fn dismiss() { @is_dismissed = true }
