import ./views/stage { Stage }

view Page() {
  <div class="app light">
    <header><h1>"Put It on Stilts"</h1></header>
    <main><Stage/></main>
  </div>
}
