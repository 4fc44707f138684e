// What the page reads off the season that's being played.
import ./rules/release
import ./rules/season
import ./saving

pub live current = saving.shown

// The dawn that has just come, or during a night, the one that's coming.
pub live dawn = @current.latest_dawn()

pub live past_dawns = season.replay(@current.seed, @current.past)

pub live is_night = @current.stage is :night
pub live night_number = @current.night_number()

// The bellies and the bonds as they stand now.
pub live bellies = if @is_night { @dawn.night.bellies } else { @dawn.roost.bellies }
pub live bonds = if @is_night { @dawn.night.bonds } else { @dawn.roost.bonds }

// The bats whom the best choice of groups would keep safe, if they were released now.
pub live could_be_safe = release.best_groups(@bonds).safe_bats(@bonds)
