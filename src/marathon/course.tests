import ./samples { race_over }

test "a course needs a start at 0, a finish, and distances that rise" {
  course = race_over("SAF").course
  expect Course.of([course[0], course[2]]) is not none
  expect Course.of([]) is none
  expect Course.of([course[0]]) is none
  expect Course.of([course[1], course[2]]) is none
  expect Course.of([course[0], course[1], course[1]]) is none
}

test "a mat counts laps only where a lap has no other" {
  expect counts_lap(race_over("SLLL").course, each(1, 2))
  expect not counts_lap(race_over("SLLL").course, each(0, 3))
  expect not counts_lap(race_over(each("LBLBL", "SAAAF")).course, each(0..5))
}
