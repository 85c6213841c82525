// Why the cycles that show a plot to stay wet are well-logged tides of the farm's table.
part of judge

// Different cycles have different low waters, so three calm ones are three of the table's tides.
proof fn calm_cycles_are_tides(cycles: [Cycle], logged: Series, table: TideTable, height: Metres) {
  require cycles.all_distinct(cycle => cycle.low_water)
  require every cycle in cycles {
    table.turns.has(cycle.low_water)
      and cycle.frequent_minutes <= swings.closely_logged(logged, table, cycle.low_water.at)
      and (if cycle.saw_low_water {
        swings.is_low_closely_logged(logged, table, cycle.low_water.at)
      })
  }

  claim cycles.count(
    cycle => depth.is_calm_and_closely_logged(cycle) and cycle.low_water.height >= height
  ) <= table.turns.count(low => is_well_logged(low, logged, table) and low.height >= height)

  pigeonhole(
    cycles.filter(
      cycle => depth.is_calm_and_closely_logged(cycle) and cycle.low_water.height >= height
    ),
    cycle => cycle.low_water,
    table.turns.filter(low => is_well_logged(low, logged, table) and low.height >= height),
  )
}
