import ./scene/scene { Scene }

view Page() {
  <div class="page dark">
    <h1>"Nine Bats Share Supper"</h1>
    <main><Scene/></main>
  </div>
}
