import ./sky/scene { Sky }

view Page() {
  <main class="game dark">
    <div class="stage">
      <Sky/>
      <header><h1>"Forked Word Lightning"</h1></header>
    </div>
  </main>
}
