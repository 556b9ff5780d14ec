fn judged(
  status: Status,
  times: Times?,
  basis: Basis = :chip,
  division: Str = "open",
) -> Qualification {
  Standard { basis, limits: Map.of_pairs([("open", Time(3h))]) }.judge(division, status, times)
}

fn chip_timed(chip: Duration) -> Times { Times { chip, gun: chip + 2m, has_start_reading: true } }
fn gun_timed(gun: Duration) -> Times { Times { chip: gun, gun, has_start_reading: false } }

test "a valid finish meets the standard up to the limit exactly" {
  expect judged(:valid, chip_timed(3h)) == :meets
  expect judged(:valid, chip_timed(3h + 1us)) == :does_not_meet
}

test "a standard may go by gun time" {
  expect judged(:valid, chip_timed(178m), :gun) == :meets
  expect judged(:valid, chip_timed(179m), :gun) == :does_not_meet
}

test "a result under review is undecided, unless it's too slow anyway" {
  expect judged(:needs_review, chip_timed(3h)) == :undecided
  expect judged(:needs_review, none) == :undecided
  expect judged(:needs_review, chip_timed(4h)) == :does_not_meet
}

test "an incomplete result never qualifies" {
  expect judged(:incomplete, chip_timed(2h)) == :does_not_meet
}

test "a lost start reading can't cost a runner a chip-time standard" {
  expect judged(:valid, gun_timed(3h)) == :meets
  expect judged(:valid, gun_timed(181m)) == :undecided
  expect judged(:valid, gun_timed(181m), :gun) == :does_not_meet
}

test "a division that isn't listed has no standard" {
  expect judged(:valid, chip_timed(2h), division: "masters") == :no_standard
}
