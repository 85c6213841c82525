// Stretches of time, in whole minutes.

// Minutes since the start of 1970, in UTC.
pub type Minute = Int

// It includes its start and not its end, so periods that meet share no minute.
pub data Period { start: Minute, end: Minute } where start < end

pub fn Period.minutes(self) -> Int { @end - @start }

pub fn Period.has(self, minute: Minute) -> Bool { @start <= minute < @end }

// Returns the minutes that are in both.
pub fn Period.overlap(self, other: Period) -> Period? {
  (start, end) = (max(@start, other.start), min(@end, other.end))
  if start < end { Period { start, end } } else { none }
}

// A set of minutes, kept as periods that are in order and don't overlap.
pub type Periods { pub readonly list: List<Period> }
  claim every j in 0..@list.size {
    every i in 0..j { @list[i].end <= @list[j].start }
  }

pub spec fn Periods.has(self, minute: Int) -> Bool {
  any period in @list { period.start <= minute < period.end }
}

pub fn Periods.empty() -> Periods { Periods { list: [] } }

pub fn Periods.of(period: Period) -> Periods { Periods { list: [period] } }

// Adds a period that comes after all the others, and joins it to the last if they meet.
pub fn Periods.append(edit self, period: Period) {
  require @list.is_empty() or @list[@list.size - 1].end <= period.start
  claim every minute: Int {
    @has(minute) == ((old self).has(minute) or period.start <= minute < period.end)
  }

  if @list.last() is some(last) and last.end == period.start {
    @list[@list.size - 1] = Period { start: last.start, end: period.end }
  } else {
    @list.push(period)
  }
}

pub fn Periods.minutes(self) -> Int { @list.sum(period => period.minutes()) }

// Counts the minutes of `period` that are in the set.
pub fn Periods.minutes_in(self, period: Period) -> Int {
  claim result == count_minutes(period.start, period.end, minute => @has(minute))

  var minutes = 0
  spec var done = period.start
  for index in @list.partition_point(own => own.end <= period.start)..@list.size {
    invariant period.start <= done <= period.end
    invariant minutes == count_minutes(period.start, done, minute => @has(minute))
    invariant done == period.end or every i in 0..index { @list[i].end <= done }
    invariant every i in index..@list.size {
      period.start < @list[i].end and done <= max(period.start, @list[i].start)
    }

    part = @list[index].overlap(period) else break
    minutes += part.minutes()
    proof count_of_all(part.start, part.end, minute => @has(minute))
    spec done = part.end
  }

  minutes
}

pub fn Periods.intersection(self, other: Periods) -> Periods {
  claim every minute: Int { result.has(minute) == (@has(minute) and other.has(minute)) }

  var both = Periods.empty(), ours = 0, theirs = 0
  while ours < @list.size and theirs < other.list.size {
    invariant every minute: Int {
      both.has(minute)
        == (@has(minute)
          and other.has(minute)
          and (ours == @list.size
            or theirs == other.list.size
            or minute < max(@list[ours].start, other.list[theirs].start)))
    }

    if @list[ours].overlap(other.list[theirs]) is some(overlap) { both.append(overlap) }
    if @list[ours].end <= other.list[theirs].end { ours += 1 } else { theirs += 1 }
  }

  both
}

// Counts the minutes from `start` up to `end` that pass a test, one by one.
pub spec fn count_minutes(start: Int, end: Int, passes: fn(Int) -> Bool) -> Int {
  decreases end - start
  claim 0 <= result <= max(end - start, 0)

  if end <= start { 0 } else { count_minutes(start, end - 1, passes) + Int(passes(end - 1)) }
}

proof fn count_of_all(start: Int, end: Int, passes: fn(Int) -> Bool) {
  require start <= end, every minute in start..end { passes(minute) }
  claim count_minutes(start, end, passes) == end - start
}
