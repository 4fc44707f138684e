// The season that's being played, which is saved in the browser after every move.
import storage
import ./rules/bats { Bat }
import ./rules/perches { Gap }
import ./rules/release { Site }
import ./rules/season { Season }

live saved = storage.slot("season", Season(1))

pub live current = @saved.value

// The dawn that has just come, or during a night, the one that's coming.
pub live dawn = @current.latest_dawn()

pub live past_dawns = season.replay(@current.seed, @current.past)

pub live is_night = @current.stage is :night
pub live night_number = @current.night_number()

// The bellies and the bonds as they stand now.
pub live bellies = if @is_night { @dawn.night.bellies } else { @dawn.roost.bellies }
pub live bonds = if @is_night { @dawn.night.bonds } else { @dawn.roost.bonds }

// The bats whom the best choice of groups would keep safe, if they were released now.
pub live could_be_safe = release.best_groups(@bonds).safe_bats(@bonds)

pub fn swap(bat: Bat, other: Bat) { @saved.change(it => it.swap(bat, other)) }

pub fn set_gap(gap: Gap, is_closed: Bool) { @saved.change(it => it.set_gap(gap, is_closed)) }

pub fn hand_feed(bat: Bat) { @saved.change(it => it.hand_feed(bat)) }

pub fn take_back_feed(bat: Bat) { @saved.change(it => it.take_back_feed(bat)) }

pub fn wait_for_dawn() { @saved.change(it => it.wait_for_dawn()) }

pub fn leave_dawn() { @saved.change(it => it.leave_dawn()) }

pub fn regroup(bat: Bat, site: Site, position: Size) {
  @saved.change(it => it.regroup(bat, site, position))
}

pub fn release_groups() { @saved.change(it => it.release()) }

// Begins the same season again.
pub fn retry() { @saved.set(Season(@current.seed)) }

// Each season has its own run of luck.
pub fn begin_next_season() { @saved.set(Season(@current.seed % season.last_seed + 1)) }
