fn all_risen(kind: Kind) -> List<Int> {
  cards: List<Card> = [1, 2, 3, 4, 5, 6, 7, 8, 9]
  cards.map(card => Int(risen(card, kind) else return 0))
}

test "a lake keeps a drop, a forest a third, a town half and a mirage everything" {
  expect all_risen(:lake) == [0, 1, 2, 3, 4, 5, 6, 7, 8]
  expect all_risen(:forest) == [0, 1, 2, 2, 3, 4, 4, 5, 6]
  expect all_risen(:town) == [0, 1, 1, 2, 2, 3, 3, 4, 4]
  expect all_risen(:dunes) == [0, 0, 0, 0, 0, 0, 0, 0, 0]
}

test "every hand holds 29 drops" (seed: Int) {
  var rng = random.new(seed)
  expect deal(edit rng).sum() == 29
}
