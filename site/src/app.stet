import ./art/lettering { Lettering }
import ./keys
import ./play
import ./views/almanac { Almanac }
import ./views/calendar { Calendar }
import ./views/hand { Hand }
import ./views/lens { Lens }
import ./views/map { Continent }
import ./views/report { Report }
import ./views/toolbar { Toolbar }
import ./views/wind_cards { WindCards, WindNotes }
import ./words/news

view Page() {
  <main class="desk light" on.keydown={keys.hear(event)}>
    <div class="left">
      <Title/>
      <Calendar/>
      if play.season.ending() is some(ending) {
        <Report ending={ending}/>
      } else {
        <p class="news" role="status">{play.latest_news else news.advice(play.season)}</p>
        <Hand/>
        <WindCards/>
        <WindNotes/>
      }
    </div>
    <div class="middle"><Continent key="{play.game.seed} {play.game.year}"/></div>
    <div class="right">
      <Lens/>
      <Almanac/>
      <Toolbar/>
    </div>
  </main>
}

view Title() {
  <h1>
    <span class="rain"><Lettering text="The Rain"/></span>
    " "
    <span class="dry"><Lettering text="and the Dry"/></span>
  </h1>
}
