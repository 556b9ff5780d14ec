// How official times follow from the exact ones. The numbers are microseconds.

part of rules

// The longest Duration, of about 36,000 years, isn't whole and has no whole second after it.
pub spec fn can_be_rounded_up(exact: Int) -> Bool { exact <= (1 << 60) - 1_000_000 }

// It's never faster than the exact time, is less than a second slower, and is whole.
pub spec fn is_rounded_up(exact: Int, official: Int) -> Bool {
  exact <= official < exact + 1_000_000
    and (official % 1_000_000 == 0 or not can_be_rounded_up(exact))
}

pub spec fn are_official_times(outcome: Outcome, official: Times?) -> Bool {
  exact = outcome.times else return official is none
  official is some(rounded)
    and is_rounded_up(exact.chip.micros(), rounded.chip.micros())
    and is_rounded_up(exact.gun.micros(), rounded.gun.micros())
    and rounded.has_start_reading == exact.has_start_reading
}

pub spec fn total_time(segments: [Segment]) -> Int {
  segments.sum(segment => segment.time.micros())
}

// Each is whole and less than a second from the exact one, and isn't negative. At each crossing,
// they come to the time so far, rounded up.
pub spec fn are_official_segments(segments: [Segment], official: [Duration]) -> Bool {
  official.size == segments.size and every i, time in official {
    time >= 0s
      and -1_000_000 < time.micros() - segments[i].time.micros() < 1_000_000
      and (time.micros() % 1_000_000 == 0 or not can_be_rounded_up(total_time(segments)))
      and is_rounded_up(total_time(segments[..=i]), official[..=i].sum(each => each.micros()))
  }
}

// The first `count` segments reach to a crossing, so together they fit in a Duration.
pub proof fn segments_fit(route: Route, gun: Moment, segments: [Segment], count: Int) {
  require is_split_by_crossings(route, gun, segments), 0 <= count <= segments.size
  claim total_time(segments[..count]) <= 1 << 60
  claim if count > 0 {
    end = route.crossings[route.crossings.size - 1 - (segments.size - count)]
    total_time(segments[..count]) <= end.time.micros() + (1 << 59)
  }

  if count > 0 { segments_fit(route, gun, segments, count - 1) }
}
