// The flag over a town that was real last year. It keeps inside the ring of the dyes' marks.
import ../rules/tile { Fate }

pub view Flag(fate: Fate) {
  <g class="flag scenery">
    match fate {
      :watered => <path class="pennant" d="M-20-23q10-3 21 0t21 0v19q-10 3-21 0t-21 0Z"/>
      :skipped => <path class="torn-flag" d="M-20-24 24-22 4-17l11 5-17 2 9 9-14-5-5 4-8-3Z"/>
    }
    <path d="M-20-24V1"/>
  </g>
}
