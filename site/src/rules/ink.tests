test "each dye is in three kinds, which are neither all real nor all mirages" (dye: Dye) {
  kinds = Kind.all.filter(kind => kind.has_dye(dye))
  expect kinds.size == 3
  expect kinds.any(kind => kind.is_real) and kinds.any(kind => not kind.is_real)
}

test "real land only looks like itself, and a mirage can look like anything" {
  expect Kind.all.filter(kind => kind.can_look_like(:forest)) == [:forest, :dunes, :salt, :stones]
}
