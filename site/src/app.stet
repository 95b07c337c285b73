import ./stage { Stage }

view Page() {
  <main class="dark">
    <header><h1>"The Living Shortcut"</h1></header>
    <div class="stage"><Stage/></div>
  </main>
}
