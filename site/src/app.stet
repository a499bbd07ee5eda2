import ./art/lettering { Lettering }
import ./views/map { Continent }

view Page() {
  <main class="desk light">
    <div class="left">
      <Title/>
    </div>
    <div class="middle"><Continent/></div>
  </main>
}

view Title() {
  <h1>
    <span class="rain"><Lettering text="The Rain"/></span>
    " "
    <span class="dry"><Lettering text="and the Dry"/></span>
  </h1>
}
