// Why beating the median of those nearby is the same as outrunning most of them.

part of speeding

proof fn median_decides(race: Race, segment: Segment, times: [Duration]) {
  require times.size > 0,
    every i in 0..times.size {
      every j in 0..i { times[j] <= times[i] }
    }

  claim rules.outruns(race, segment, times[(times.size - 1) / 2])
    == (times.count(time => rules.outruns(race, segment, time)) * 2 > times.size)

  middle = (times.size - 1) / 2

  // The times that are outrun are the longest ones, so they begin either side of the middle.
  if rules.outruns(race, segment, times[middle]) {
    prove every time in times[middle..] { rules.outruns(race, segment, time) }
  } else {
    prove every time in times[..middle + 1] { not rules.outruns(race, segment, time) }
  }
}
