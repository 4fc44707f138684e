// The link that the page was opened by.
import router
import web
import ./attention
import ./fleeting { until_next_move }
import ./game
import ./playing
import ./rules/links
import ./starting_over

var is_refused = until_next_move(false)

pub live has_bad_link = @is_refused.value() else false

pub fn forget_bad_link() { @is_refused = until_next_move(false) }

task follow_link {
  text = router.query("season") else return
  router.replace(address_without_season())
  seed = links.read_seed(text) else {
    @is_refused = until_next_move(true)
    attention.scroll_to_top()
    return
  }

  playing.follow_link(seed)
  if game.current.seed != seed { await starting_over.ask_to_leave_for(seed) }
}

// A browser leaves backslashes in a query, and a second slash before a path, but an Href can't.
fn address_without_season() -> Href {
  address = Href.on_this_site(router.url.replace("\\", "%5C")) else return "/"
  web.with_query_param(address, "season", none)
}
