// Why `lowest_wet_tide` has the evidence that it claims.
part of depth

proof fn lowest_of_three_is_shown_wet(lows: [Cycle], index: Int) {
  require 0 <= index < lows.size,
    is_calm_and_closely_logged(lows[index]),
    lows[index..].count(low => is_calm_and_closely_logged(low)) >= 3
  require every low in lows[index..] { low.low_water.height >= lows[index].low_water.height }
  claim is_shown_wet(lows, lows[index].low_water.height)

  height = lows[index].low_water.height
  prove lows[index..].count(
    low => is_calm_and_closely_logged(low) and low.low_water.height >= height
  ) >= 3
}

proof fn evidence_is_in_cycles(cycles: [Cycle], lows: [Cycle], height: Metres) {
  require is_permutation(lows, cycles.filter(cycle => cycle.bears_on_staying_wet())),
    is_shown_wet(lows, height)
  claim is_shown_wet(cycles, height)
}
