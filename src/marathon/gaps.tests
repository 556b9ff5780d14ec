import ./samples { down, gun, race_over, route_of }

test "a note touches a gap only between the crossings on either side" {
  route = route_of([(1, 50), (3, 150)])
  positions: List<Size> = [0, 1, 2, 3, 4]
  inside = race_over("SABCF", [down("S", -9, 0), down("B", 149, 200), down("F", 400, 401)])
  expect positions.filter(at => is_untouched_miss(inside, route, gun, at)) == []

  outside = race_over("SABCF", [down("S", -9, -1), down("B", 151, 200), down("F", 0, 149)])
  expect positions.filter(at => is_untouched_miss(outside, route, gun, at)) == [0, 2, 4]
}

test "an outage could have been met at exactly the fastest pace, and no faster" {
  route = route_of([(1, 50), (3, 150)])
  start = each(down("S", -9, 0), down("S", 25, 30))
  middle = each(down("B", 0, 75), down("B", 125, 200))
  expect unmet_misses(race_over("SABCF", [start, middle, down("F", 0, 175)]), route, gun) == []

  too_soon = [down("S", -9, -1), down("B", 0, 74), down("F", 0, 174)]
  too_late = [down("S", 26, 30), down("B", 126, 200)]
  expect unmet_misses(race_over("SABCF", too_soon[..] + too_late[..]), route, gun) == [0, 2, 4]
}

test "a note can touch a gap without being met, and be met without hiding it" {
  route = route_of([(0, 0), (3, 200)])
  (notes, is_met, is_hidden) = each(
    ([down("A", 1, 2), down("B", 1, 2)], false, false),
    ([down("A", 140, 150), down("B", 50, 60)], true, false),
    ([down("A", 50, 60), down("B", 140, 150)], true, true),
  )
  race = race_over("SABF", notes)
  expect not is_untouched_miss(race, route, gun, each(1, 2))
  expect unmet_misses(race, route, gun).is_empty() == is_met
  expect could_hide_all(race, route, gun) == is_hidden
}
