import icons { Icon }

import ../play
import ../rules/winds { Wind }

pub view WindCards() {
  <section class="winds" aria-label="Your winds">
    <h2 class="caption">
      <strong>"Your winds "</strong>
      if play.season.is_gale_blowing { <span class="blowing">"a gale is blowing"</span> }
    </h2>
    for wind in Wind.all {
      held = play.season.winds.count(other => other == wind)
      if held == 0 { continue }

      // The second click of a double click would spend another wind.
      <button
        class="plain wind"
        id="wind-{wind.name}"
        on.click={if event.click_count < 2 { play.blow(wind) }}
      >
        match wind {
          :fog => <Icon name={icons.cloud_fog}/>
          :gale => <Icon name={icons.tornado}/>
          :breeze => <Icon name={icons.wind}/>
        }
        <span>
          <strong>
            {wind.label} if held > 1 { " ×{held}" }
          </strong>
          <span class="effect">" {wind.effect}"</span>
        </span>
      </button>
    }
    if play.season.winds.is_empty() { <p>"Fill a town's three pots to earn a wind."</p> }
  </section>
}

// A phone's buttons have no room to say what they do, so it's said further down.
pub view WindNotes() {
  <section class="wind-notes" aria-label="What the winds do">
    for wind in Wind.all { <p><strong>{wind.label}</strong> " {wind.effect}"</p> }
  </section>
}
