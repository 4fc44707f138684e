import widgets/tooltips
import ./panels/desk { Desk }
import ./scene/carrying
import ./scene/scene { Scene }

view Page() {
  <div class="page dark" on.keydown.escape={carrying.cancel()}>
    <h1>"Nine Bats Share Supper"</h1>
    <main class="keeping"><Scene/><Desk/></main>
    <tooltips.Tooltips/>
  </div>
}
