import ../play
import ../rules/game { year_count }
import ../rules/season { most_days }

pub view Calendar() {
  days_left = play.season.days_left

  <section class="calendar" aria-label="The season">
    <h2 class="caption">
      "Year {play.game.year} of {year_count} "
      <span id="days" class.urgent={days_left <= 4}>
        "{days_left.with_noun("day", "days")} left"
      </span>
    </h2>
    // A shorter year keeps the same scale, so that it looks shorter.
    <svg viewBox="0 0 {20 * most_days} 22" aria-hidden="true">
      for day in 0..play.season.terms.days {
        <g transform="translate({20 * day + 10} 12)">
          if day < days_left {
            <path class="wet-day" d="M0-10C-4-4-6-1-6 2A6 6 0 0 0 6 2C6-1 4-4 0-10Z"/>
          } else {
            <path class="dry-day" d="M-7 0H7M0-7V7M-5-5 5 5M5-5-5 5"/>
          }
        </g>
      }
    </svg>
  </section>
}
