// What the keeper is told when a fresh season has taken the place of a saved one.
import ../attention
import ../game

pub view LostSeason() {
  fn dismiss() {
    game.accept_loss()
    attention.turn_to_tonight()
  }

  <div class="notice alert warning">
    <p id="lost-season" role="alert">
      "Your saved season couldn't be read, so this is a fresh one."
    </p>
    <button class="small" on.click={dismiss()}>"Dismiss"</button>
  </div>
}
