import ./game { Game }
import ./players { choose_move }

// The hand and the days that each year opens with, as in "3 5 6 7 8, 16".
fn openings(edition: Edition, seed: u32, reads_ink: Bool) -> List<Text> {
  var game = Game(edition, seed), found = List<Text>()
  while not game.is_over() {
    if found.size < game.year {
      found.push("{game.season.hand.map(card => "{card}").join(" ")}, {game.season.days_left}")
    }

    game.play(choose_move(game.season, reads_ink))
  }

  found
}

test "each year is shorter and its cards weaker, however the earlier ones went" {
  expect openings(:drought, 1, each(true, false))
    == ["3 5 6 7 8, 16", "2 4 5 6 7, 14", "2 3 3 4 7, 13", "2 2 2 4 6, 12", "2 2 2 4 5, 12"]
}

test "an old game has no drought" {
  expect openings(:original, 1, each(true, false))
    == ["3 5 6 7 8, 16", "3 5 6 7 8, 16", "4 5 5 6 9, 16", "3 5 5 7 9, 16", "2 4 6 8 9, 16"]
}
