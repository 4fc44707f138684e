import widgets/tooltips
import ./panels/desk { Desk }
import ./panels/trust { Trust }
import ./scene/carrying
import ./scene/scene { Scene }

view Page() {
  <div class="page dark" on.keydown.escape={carrying.cancel()}>
    <h1>"Nine Bats Share Supper"</h1>
    <main class="sanctuary">
      <div class="keeping"><Scene/><Desk/></div>
      <Trust/>
    </main>
    <tooltips.Tooltips/>
  </div>
}
