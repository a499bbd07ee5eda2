import ../rules/cards { Card }

// A cloud with one streak of rain for each drop, centered on the origin.
pub view Cloud(card: Card) {
  <g class="felt">
    for drop in 0..card {
      in_row = if drop < 5 { min(card, 5) } else { card - 5 }
      <path
        stroke="#2f8fdc"
        d="M{9 * (drop % 5) - 9 * (in_row - 1) / 2 + 1} {16 + 10 * (drop / 5)}l-2 5"
      />
    }
    <path
      fill="hsl(212 42% {98 - 5 * card}%)"
      d="M-17 10C-29 10-29-6-17-6-18-20 2-23 6-11 14-16 22-10 20-3 29-1 27 10 18 10Z"
    />
  </g>
}
