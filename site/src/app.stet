import ./views/map { Continent }

view Page() {
  <main class="desk light">
    <div class="middle"><Continent/></div>
  </main>
}
