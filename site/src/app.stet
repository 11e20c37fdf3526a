import ./stage { Stage }

view Page() {
  <div class="show dark">
    <header><h1>"Pack the Contortionist"</h1></header>
    <main><Stage/></main>
  </div>
}
