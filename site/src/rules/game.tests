import ./diary { Diary }
import ./players { choose_move, play_through }

test "a year can't be left early, and there's no sixth" {
  var game = Game(:drought, 1)
  expect game.play(:next_year) fails Refusal.season_not_over
  game = play_through(:drought, 1, true)
  expect game.finished_years().size == 5
  expect game.play(:next_year) fails Refusal.season_over
}

test "every town skipped in one year is a false town in the next" {
  var game = Game(:drought, u32(each(0..10)))
  while not game.season.is_over() { game.play(choose_move(game.season)) }
  skipped = game.towns(:skipped)
  expect not skipped.is_empty()
  game.play(:next_year)
  while not game.season.is_over() { game.play(choose_move(game.season)) }
  for spot, tile in game.season.land.tiles {
    if skipped.has(spot) {
      expect tile.sketch.drawing == :town and not tile.sketch.kind.is_real
    }
  }
}

test "each year brings the next trick, whether the last was won or lost" {
  var game = Game(:drought, 1), met = List<Cunning>()
  reads_ink = each(true, false)
  while not game.is_over() {
    game.play(choose_move(game.season, reads_ink))
    if game.season.is_over() { met.push(game.season.dry.cunning) }
  }

  expect met == [:careless, :forger, :ambusher, :tempter, :master]
}

test "the score agrees with a tally kept move by move" {
  var game = Game(each(Edition.original, :drought), u32(each(0..5))), pots = 0, wins = 0
  reads_ink = each(true, false)
  while not game.is_over() {
    (move, before) = (choose_move(game.season, reads_ink), copy game.season.land)
    drops = game.season.hand.sum()
    game.play(move)
    if move == :mountains { wins += 1 }
    if move == :mountains and game.edition == :drought {
      towns = before.tiles.values().filter(tile => tile.sketch.kind == :town and tile.water > 0)
      pots += min(drops, towns.sum(town => max(0, 3 - town.water)))
    }

    if move is :rain(_, spot) and before.tiles[spot].sketch.kind == :town {
      pots += min(3, game.season.land.tiles[spot].water) - min(3, before.tiles[spot].water)
    }

    expect game.pots_filled() == pots and game.years_won() == wins
  }
}

fn years_won_of_100(edition: Edition, reads_ink: Bool) -> Int {
  List.filled_by(20, seed => play_through(edition, u32(seed), reads_ink).years_won()).sum()
}

test "reading the ink wins most years, and ignoring it loses most" {
  set_time_limit(120s)
  edition = each(Edition.original, :drought)
  expect years_won_of_100(edition, true) > 65
  expect years_won_of_100(edition, false) < 40
}

test "a saved move that breaks the rules is left out" {
  lake = Move.rain(4, Spot { row: 0, column: 3 })
  game = Diary { seed: 1, moves: [:mountains, :blow(:gale), :next_year, lake] }.replay()
  expect game.year == 1 and game.season.days_left == 15 and game.season.hand == [3, 5, 6, 7, 7]
}
