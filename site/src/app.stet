import widgets/dialog
import widgets/tooltips
import ./arriving
import ./asking
import ./ending/choosing { Choosing }
import ./ending/releasing
import ./ending/report { Report }
import ./game
import ./panels/desk { Desk }
import ./panels/masthead { Masthead }
import ./panels/notice { Notices }
import ./panels/trust { Trust }
import ./playing
import ./saving
import ./scene/carrying
import ./scene/scene { Scene }
import ./rules/season

// A season is erased only after a yes.
claim before playing.retry() { dialog.confirm returned true }
claim before playing.begin_next_season() { dialog.confirm returned true }
claim before playing.leave_for(_) { dialog.confirm returned true }

// Nothing goes around the check that's made before a save, and only these three ask for one.
claim never uses Storage.set except [saving.change]
claim never uses saving.change except [playing.play, playing.follow_link, saving.catch_up]

// Bats are released only after a yes, in just the groups that the question named.
claim before season.Season.release(chosen) {
  dialog.confirm returned true
    and any releasing.confirm_release(groups) returned true { chosen.stage == :choosing(groups) }
}

view Page() {
  <div
    class="page dark"
    on.keydown.escape={
      carrying.cancel()
      asking.close()
    }
  >
    <Notices/>
    <Masthead/>
    match game.current.stage {
      :night | :dawn => <Sanctuary/>
      :choosing(groups) => <Choosing groups={groups}/>
      :released(groups) => <Report groups={groups}/>
    }
    <tooltips.Tooltips/>
    <dialog.ConfirmDialog/>
  </div>
}

view Sanctuary() {
  <main class="sanctuary">
    <div class="keeping"><Scene/><Desk/></div>
    <Trust/>
  </main>
}
