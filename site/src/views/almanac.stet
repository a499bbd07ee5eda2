// This year's opponent, and the score so far.
import icons { Icon }

import ../art/lettering { Lettering }
import ../play
import ../rules/game { Harvest, year_count }
import ../rules/grid { all_spots }
import ../words/story

pub view Almanac() {
  cunning = play.season.dry.cunning
  skipped = all_spots.filter(spot => play.season.land.last_year.get(spot) == :skipped)

  <section class="almanac" aria-label="The almanac">
    <h2 class="opponent"><Lettering text={cunning.title}/></h2>
    <p>{cunning.trick}</p>
    if not skipped.is_empty() {
      <p id="skipped-last-year">
        <strong>"Skipped last year: "</strong> "{story.towns(play.game.seed, skipped)}."
      </p>
    }
    <div class="score">
      <ol>
        for year in 1..=year_count {
          <YearMark year={year} harvest={play.game.finished_years().get(year - 1)}/>
        }
      </ol>
      <strong id="pots">"{play.game.pots_filled().with_noun("pot", "pots")} filled"</strong>
    </div>
  </section>
}

view YearMark(year: Int, harvest: Harvest?) {
  match harvest?.has_arrived {
    some(true) => <li class="won" aria-label="Year {year}, won"><Icon name={icons.cloud_rain}/></li>
    some(false) => <li class="lost" aria-label="Year {year}, lost"><Icon name={icons.sun}/></li>
    none => <li class.current={year == play.game.year}>"{year}"</li>
  }
}
