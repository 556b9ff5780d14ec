import ./samples { down, gun, race_over }

// Each pair is a checkpoint and the minutes after the gun.
fn route_of(marks: [(Size, Int)]) -> Route {
  crossings = marks.map(((checkpoint, minutes)) => Crossing {
    checkpoint,
    reading: checkpoint,
    time: gun + 1m * minutes,
  })

  Route { crossings }
}

test "chip time runs from the start mat, and a segment spans a missed mat" {
  route = route_of([(0, 3), (2, 100), (3, 151)])
  expect route.chip_time(race_over("SABF").course, gun) == 148m
  expect route.segments(gun)
    == [Segment { from: 0, to: 2, time: 97m }, Segment { from: 2, to: 3, time: 51m }]
}

test "with no start reading, the clock runs from the gun" {
  route = route_of([(1, 53), (2, 100)])
  expect route.chip_time(race_over("SAF").course, gun) == 100m
  expect route.segments(gun).map(segment => segment.time) == [53m, 47m]
}

test "there's no chip time without a finish, or from a gun that came too late" {
  course = race_over("SAF").course
  expect route_of([]).chip_time(course, gun) is none
  expect route_of([(0, 1), (1, 50)]).chip_time(course, gun) is none
  expect route_of([(1, each(-5, 0)), (2, 50)]).chip_time(course, gun) is none
}

test "a note explains a miss only between the crossings on either side" {
  route = route_of([(1, 50), (3, 150)])
  positions: List<Size> = [0, 1, 2, 3, 4]
  inside = race_over("SABCF", [down("S", -9, 0), down("B", 149, 200), down("F", 400, 401)])
  expect positions.filter(at => route.is_unexplained(inside, gun, at)) == []

  outside = race_over("SABCF", [down("S", -9, -1), down("B", 151, 200), down("F", 0, 149)])
  expect positions.filter(at => route.is_unexplained(outside, gun, at)) == [0, 2, 4]
}

test "an outage could have hidden a checkpoint at exactly the fastest pace, and no faster" {
  route = route_of([(1, 50), (3, 150)])
  start = each(down("S", -9, 0), down("S", 25, 30))
  middle = each(down("B", 0, 75), down("B", 125, 200))
  expect route.unhidden(race_over("SABCF", [start, middle, down("F", 0, 175)]), gun) == []

  too_soon = [down("S", -9, -1), down("B", 0, 74), down("F", 0, 174)]
  too_late = [down("S", 26, 30), down("B", 126, 200)]
  expect route.unhidden(race_over("SABCF", too_soon[..] + too_late[..]), gun) == [0, 2, 4]
}
