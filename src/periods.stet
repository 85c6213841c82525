// Stretches of time, in whole minutes.

// Minutes since the start of 1970, in UTC.
pub type Minute = Int

// It includes its start and not its end, so periods that meet share no minute.
pub data Period { start: Minute, end: Minute } where start < end

pub fn Period.minutes(self) -> Int { @end - @start }

pub fn Period.has(self, minute: Minute) -> Bool { @start <= minute < @end }

// Returns the minutes that are in both.
pub fn Period.overlap(self, other: Period) -> Period? {
  (start, end) = (max(@start, other.start), min(@end, other.end))
  if start < end { Period { start, end } } else { none }
}

// A set of minutes, kept as periods that are in order and don't overlap.
pub type Periods { pub readonly list: List<Period> }
  claim every i in 1..@list.size { @list[i - 1].end <= @list[i].start }

pub fn Periods.empty() -> Periods { Periods { list: [] } }

pub fn Periods.of(period: Period) -> Periods { Periods { list: [period] } }

// Adds a period that comes after all the others, and joins it to the last if they meet.
pub fn Periods.append(edit self, period: Period) {
  require @list.is_empty() or @list[@list.size - 1].end <= period.start

  if @list.last() is some(last) and last.end == period.start {
    @list[@list.size - 1] = Period { start: last.start, end: period.end }
  } else {
    @list.push(period)
  }
}

pub fn Periods.minutes(self) -> Int { @list.sum(period => period.minutes()) }

// Counts the minutes of `period` that are in the set.
pub fn Periods.minutes_in(self, period: Period) -> Int {
  var minutes = 0
  for index in @list.partition_point(own => own.end <= period.start)..@list.size {
    minutes += (@list[index].overlap(period) else break).minutes()
  }

  minutes
}

pub fn Periods.intersection(self, other: Periods) -> Periods {
  var both = Periods.empty(), ours = 0, theirs = 0
  while ours < @list.size and theirs < other.list.size {
    if @list[ours].overlap(other.list[theirs]) is some(overlap) { both.append(overlap) }
    if @list[ours].end <= other.list[theirs].end { ours += 1 } else { theirs += 1 }
  }

  both
}
