import ./samples { gun, race_over, route_of }

test "chip time runs from the start mat, and a segment spans a missed mat" {
  route = route_of([(0, 3), (2, 100), (3, 151)])
  expect route.chip_time(race_over("SABF").course, gun) == 148m
  expect route.segments(gun)
    == [Segment { from: 0, to: 2, time: 97m }, Segment { from: 2, to: 3, time: 51m }]
}

test "with no start reading, the clock runs from the gun" {
  route = route_of([(1, 53), (2, 100)])
  expect route.chip_time(race_over("SAF").course, gun) == 100m
  expect route.segments(gun).map(segment => segment.time) == [53m, 47m]
}

test "there's no chip time without a finish, or from a gun that came too late" {
  course = race_over("SAF").course
  expect route_of([]).chip_time(course, gun) is none
  expect route_of([(0, 1), (1, 50)]).chip_time(course, gun) is none
  expect route_of([(1, each(-5, 0)), (2, 50)]).chip_time(course, gun) is none
}
