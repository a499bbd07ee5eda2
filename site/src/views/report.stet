// The end of a year. It takes the hand's place, so that the uncovered map stays in view.
import ../art/lettering { Lettering }
import ../play
import ../rules/season { Ending }
import ../story

pub view Report(ending: Ending) {
  game = play.game

  <section class="report note" aria-label="The year's end" tabindex="-1" autofocus>
    <h2><Lettering text={story.headline(ending)}/></h2>
    <p>{story.outcome(ending)}</p>
    <dl>
      <dt>"Towns watered"</dt>
      <dd id="watered">{story.towns(game.seed, game.towns(:watered))}</dd>
      <dt>
        if game.is_over() { "Towns skipped" } else { "Skipped, to return as mirages" }
      </dt>
      <dd id="skipped">{story.towns(game.seed, game.towns(:skipped))}</dd>
    </dl>
    <p class="aside">
      "The mirages have lifted. The dotted line is a real route that the Dry left you."
    </p>
    if game.is_over() {
      <h2 class="winner"><Lettering text={story.winner(game)}/></h2>
      <p id="final-score">{story.final_score(game)}</p>
      <button class="primary" on.click={play.new_continent()}>"Play again"</button>
    } else {
      <button class="primary" on.click={play.next_year()}>"Begin year {game.year + 1}"</button>
    }
  </section>
}
