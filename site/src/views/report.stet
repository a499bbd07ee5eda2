// The end of a year. It takes the hand's place, so that the uncovered map stays in view.
import ../art/lettering { Lettering }
import ../play
import ../rules/season { Ending }
import ../words/story

pub view Report(ending: Ending) {
  game = play.game
  has_drought_ahead = game.edition == :drought and not game.is_over()

  // The focus brings all that has it into view, and on a phone the whole report would push the
  // river off the screen.
  has_river = game.season.river is not none

  <section class="report note" aria-label="The year's end" tabindex="-1" autofocus={not has_river}>
    <h2 tabindex="-1" autofocus={has_river}><Lettering text={story.headline(ending)}/></h2>
    <p>{story.outcome(ending)}</p>
    <dl>
      if game.season.river is some(river) {
        <dt>"The river filled"</dt>
        <dd id="river">{story.fillings(game.seed, river)}</dd>
      }
      <dt>"Towns watered"</dt>
      <dd id="watered">{story.towns(game.seed, game.towns(:watered))}</dd>
      <dt>
        if game.is_over() { "Towns skipped" } else { "Skipped, to return as mirages" }
      </dt>
      <dd id="skipped">{story.towns(game.seed, game.towns(:skipped))}</dd>
      if has_drought_ahead {
        <dt>"Wells next year"</dt>
        <dd id="wells">{story.towns(game.seed, game.new_wells())}</dd>
      }
    </dl>
    if has_drought_ahead {
      <p id="next-days">"Next year has {game.edition.days_in(game.year + 1)} days."</p>
    }
    <p class="aside">
      "The mirages have lifted. The dotted line is a real route that the Dry left you."
    </p>
    if game.is_over() {
      <h2 class="winner"><Lettering text={story.winner(game)}/></h2>
      <p id="final-score">{story.final_score(game)}</p>
      <button class="primary" on.click={play.new_continent()}>"Play again"</button>
    } else {
      <button class="primary" on.click={play.next_year()}>"Begin year {game.year + 1}"</button>
    }
  </section>
}
