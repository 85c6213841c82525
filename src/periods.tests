// The minutes whose flags are set.
fn flagged(flags: [Bool]) -> Periods {
  var set = Periods.empty()
  for minute, is_set in flags {
    if is_set { set.append(Period { start: minute, end: minute + 1 }) }
  }

  set
}

test "sets of minutes agree with a flag for each minute" (flags: List<(Bool, Bool)>) {
  both = flags.map(((a, b)) => a and b)
  shared = flagged(flags.map(pair => pair.0)).intersection(flagged(flags.map(pair => pair.1)))
  expect shared == flagged(both)
  for start in 0..both.size {
    period = Period { start, end: start + 5 }
    expect shared.minutes_in(period) == both[start..].first_items(5).count(is_set => is_set)
  }
}

test "an added period joins those that it touches, and a cut can split one" {
  flags = [false, true, true, true, false, true, false, false, true, false]
  start = each(0..flags.size)
  period = Period { start, end: each(start + 1..=flags.size) }
  expect flagged(flags).including(period)
    == flagged(List.filled_by(flags.size, i => flags[i] or period.has(i)))
  expect flagged(flags).without(period)
    == flagged(List.filled_by(flags.size, i => flags[i] and not period.has(i)))
}
