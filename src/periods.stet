// Stretches of time, in whole minutes.
part proofs/periods

import server/store

// Minutes since the start of 1970, in UTC.
pub type Minute = Int

// It includes its start and not its end, so periods that meet share no minute.
pub data Period { start: Minute, end: Minute } where start < end

pub fn Period.minutes(self) -> Int { @end - @start }

pub fn Period.has(self, minute: Minute) -> Bool { @start <= minute < @end }

// Returns the minutes that are in both.
pub fn Period.overlap(self, other: Period) -> Period? {
  (start, end) = (max(@start, other.start), min(@end, other.end))
  if start < end { Period { start, end } } else { none }
}

fn Period.part_before(self, minute: Minute) -> Period? {
  if @start < minute { Period { start: @start, end: min(@end, minute) } } else { none }
}

fn Period.part_from(self, minute: Minute) -> Period? {
  if minute < @end { Period { start: max(@start, minute), end: @end } } else { none }
}

// A set of minutes, kept as periods that are in order, and don't overlap or touch.
pub type Periods { pub readonly list: List<Period> }
  claim every i in 1..@list.size { @list[i - 1].end < @list[i].start }

pub Periods is store.Row, Equal

pub spec fn Periods.has(self, minute: Int) -> Bool {
  any period in @list { period.start <= minute < period.end }
}

pub fn Periods.contains(self, minute: Minute) -> Bool {
  claim result == @has(minute)

  @list.get(@list.partition_point(own => own.end <= minute)) is some(next) and next.has(minute)
}

pub fn Periods.empty() -> Periods { Periods { list: [] } }

pub fn Periods.of(period: Period) -> Periods { Periods { list: [period] } }

// Adds a period that comes after all the others, and joins it to the last if they meet.
pub fn Periods.append(edit self, period: Period) {
  require @list.is_empty() or @list[@list.size - 1].end <= period.start
  claim every minute: Int {
    @has(minute) == ((old self).has(minute) or period.start <= minute < period.end)
  }

  if @list.last() is some(last) and last.end == period.start {
    @list[@list.size - 1] = Period { start: last.start, end: period.end }
  } else {
    @list.push(period)
  }
}

pub fn Periods.including(self, added: Period) -> Periods {
  claim every minute: Int {
    result.has(minute) == (@has(minute) or added.start <= minute < added.end)
  }

  var all = Periods.empty()
  for done, own in @list {
    invariant every minute: Int {
      all.has(minute) == (minute < added.start and @has_in_first(done, minute))
    }

    all.append(own.part_before(added.start) else continue)
  }

  all.append(added)
  for done, own in @list {
    invariant every minute: Int {
      all.has(minute)
        == if minute < added.start {
          @has(minute)
        } else {
          minute < added.end or @has_in_first(done, minute)
        }
    }

    all.append(own.part_from(added.end) else continue)
  }

  all
}

spec fn Periods.has_in_first(self, count: Int, minute: Int) -> Bool {
  any i, period in @list { i < count and period.start <= minute < period.end }
}

pub fn Periods.without(self, cut: Period) -> Periods {
  claim every minute: Int {
    result.has(minute) == (@has(minute) and not (cut.start <= minute < cut.end))
  }

  var rest = Periods.empty()
  for own in @list {
    if own.part_before(cut.start) is some(part) { rest.append(part) }
    if own.part_from(cut.end) is some(part) { rest.append(part) }
  }

  rest
}

pub fn Periods.minutes(self) -> Int { @list.sum(period => period.minutes()) }

// Counts the minutes of `period` that are in the set.
pub fn Periods.minutes_in(self, period: Period) -> Int {
  claim result == count_minutes(period.start, period.end, minute => @has(minute))

  var minutes = 0
  spec var done = period.start
  for index in @list.partition_point(own => own.end <= period.start)..@list.size {
    invariant period.start <= done <= period.end
    invariant minutes == count_minutes(period.start, done, minute => @has(minute))
    invariant done == period.end or every i in 0..index { @list[i].end <= done }
    invariant every i in index..@list.size {
      period.start < @list[i].end and done <= max(period.start, @list[i].start)
    }

    part = @list[index].overlap(period) else break
    minutes += part.minutes()
    proof count_of_all(part.start, part.end, minute => @has(minute))
    spec done = part.end
  }

  minutes
}

pub fn Periods.intersection(self, other: Periods) -> Periods {
  claim every minute: Int { result.has(minute) == (@has(minute) and other.has(minute)) }

  var both = Periods.empty(), ours = 0, theirs = 0
  while ours < @list.size and theirs < other.list.size {
    invariant every minute: Int {
      both.has(minute)
        == (@has(minute)
          and other.has(minute)
          and (ours == @list.size
            or theirs == other.list.size
            or minute < max(@list[ours].start, other.list[theirs].start)))
    }

    if @list[ours].overlap(other.list[theirs]) is some(overlap) { both.append(overlap) }
    if @list[ours].end <= other.list[theirs].end { ours += 1 } else { theirs += 1 }
  }

  both
}

// Counts the minutes from `start` up to `end` that pass a test, one by one.
pub spec fn count_minutes(start: Int, end: Int, passes: fn(Int) -> Bool) -> Int {
  decreases end - start
  claim 0 <= result <= max(end - start, 0)

  if end <= start { 0 } else { count_minutes(start, end - 1, passes) + Int(passes(end - 1)) }
}
