import widgets/tooltips
import ./scene/carrying
import ./scene/scene { Scene }

view Page() {
  <div class="page dark" on.keydown.escape={carrying.cancel()}>
    <h1>"Nine Bats Share Supper"</h1>
    <main><Scene/></main>
    <tooltips.Tooltips/>
  </div>
}
