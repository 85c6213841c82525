// Why the ranks follow the heat.
part of compare

proof fn ranks_follow_heat(all: [Heat]) {
  claim every a in all {
    every b in all {
      if rank_among(a, all) is some(a_rank) and rank_among(b, all) is some(b_rank) {
        (a_rank < b_rank) == is_ahead(a, b)
      }
    }
  } by {
    // Each of the three figures decides in turn.
    if maybe_hot(a) < maybe_hot(b) {
      less_possible_heat_ranks_ahead(all, a, b)
    } else if maybe_hot(a) > maybe_hot(b) {
      less_possible_heat_ranks_ahead(all, b, a)
    } else if a.water.hot_minutes < b.water.hot_minutes {
      hot_water_breaks_a_tie(all, a, b)
    } else if a.water.hot_minutes > b.water.hot_minutes {
      hot_water_breaks_a_tie(all, b, a)
    } else {
      mean_breaks_a_tie(all, a, b)
    }
  }
}

// A plot that may have been hot for less time than another always ranks ahead of it.
pub proof fn less_possible_heat_ranks_ahead(all: [Heat], a: Heat, b: Heat) {
  require all.has(a), maybe_hot(a) < maybe_hot(b)
  claim if rank_among(a, all) is some(a_rank) and rank_among(b, all) is some(b_rank) {
    a_rank < b_rank
  }
}

// Of two plots that may have been hot for as long, the one with less hot water is ahead.
pub proof fn hot_water_breaks_a_tie(all: [Heat], a: Heat, b: Heat) {
  require all.has(a), maybe_hot(a) == maybe_hot(b), a.water.hot_minutes < b.water.hot_minutes
  claim if rank_among(a, all) is some(a_rank) and rank_among(b, all) is some(b_rank) {
    a_rank < b_rank
  }
}

// Of two plots that are equal on both, the one whose water was cooler on average is ahead. They
// share a rank only if their means are the same too.
pub proof fn mean_breaks_a_tie(all: [Heat], a: Heat, b: Heat) {
  require all.has(a), all.has(b)
  require maybe_hot(a) == maybe_hot(b), a.water.hot_minutes == b.water.hot_minutes
  claim if rank_among(a, all) is some(a_rank) and rank_among(b, all) is some(b_rank) {
    a.mean_water() is some(a_mean)
      and b.mean_water() is some(b_mean)
      and (a_rank < b_rank) == (a_mean < b_mean)
      and (a_rank == b_rank) == (a_mean == b_mean)
  }
}
