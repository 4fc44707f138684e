import widgets/dialog
import widgets/tooltips
import ./ending/choosing { Choosing }
import ./ending/report { Report }
import ./game
import ./panels/desk { Desk }
import ./panels/masthead { Masthead }
import ./panels/trust { Trust }
import ./scene/carrying
import ./scene/scene { Scene }

view Page() {
  <div class="page dark" on.keydown.escape={carrying.cancel()}>
    <Masthead/>
    match game.current.stage {
      :night | :dawn => <Sanctuary/>
      :choosing(groups) => <Choosing groups={groups}/>
      :released(groups) => <Report groups={groups}/>
    }
    <tooltips.Tooltips/>
    <dialog.ConfirmDialog/>
  </div>
}

view Sanctuary() {
  <main class="sanctuary">
    <div class="keeping"><Scene/><Desk/></div>
    <Trust/>
  </main>
}
