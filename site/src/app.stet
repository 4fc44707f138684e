import widgets/dialog
import widgets/tooltips
import ./panels/desk { Desk }
import ./panels/masthead { Masthead }
import ./panels/trust { Trust }
import ./scene/carrying
import ./scene/scene { Scene }

view Page() {
  <div class="page dark" on.keydown.escape={carrying.cancel()}>
    <Masthead/>
    <main class="sanctuary">
      <div class="keeping"><Scene/><Desk/></div>
      <Trust/>
    </main>
    <tooltips.Tooltips/>
    <dialog.ConfirmDialog/>
  </div>
}
