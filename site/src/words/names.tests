import ../rules/grid { all_spots }

test "no two towns share a name" (seed: u32) {
  sites = all_spots.filter(spot => spot.is_town_site())
  expect Set.of(sites.map(site => town(seed, site))).size == sites.size
}
