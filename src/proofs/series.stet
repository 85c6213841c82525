// What holds partway through `Series.merged`.
part of series

// The first `done` readings here, and the first `other_done` of the other series, have been merged
// with no clash. Each of ours came before all that are left of the other's.
spec fn Series.is_merged_up_to(
  self,
  done: Int,
  other: Series,
  other_done: Int,
  merged: Series,
  reserved_until: Int,
) -> Bool {
  are_kept = every i, own in @readings {
    if i < done { is_kept(merged.readings, own) }
  }

  are_reserved = every i, own in @readings {
    if i < done and is_followed(@readings, i) { own.period.end <= reserved_until }
  }

  came_first = every i, own in @readings {
    every j, theirs in other.readings {
      if i < done and j >= other_done { own.period.start < theirs.period.start }
    }
  }

  had_no_clash = every i in 0..@readings.size {
    every j, theirs in other.readings {
      if j < other_done { not @clashes_at(i, theirs) }
    }
  }

  are_kept and are_reserved and came_first and had_no_clash
}

// One of the first `done` readings ends at this minute, and the next follows straight on.
spec fn Series.has_run_until(self, done: Int, minute: Int) -> Bool {
  any i, own in @readings {
    i < done and is_followed(@readings, i) and own.period.end == minute
  }
}
