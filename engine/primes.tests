// The graph package has never numbered its components another way, so this does it by hand.
test "regions are only trusted if no link climbs to a higher one" {
  links = Links.new(3, [(0, 1), (1, 0), (1, 2)])
  expect never_climbs(links, [1, 1, 0])
  expect not never_climbs(links, [0, 0, 1])
  expect not never_climbs(links, [2, 1, 0])
  expect not never_climbs(links, [1, 1])
}
