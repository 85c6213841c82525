# Notes

## Open questions
- **How hot is "hot water"?** The spec gives no figure. It's water above 30 °C, and a reader can ask for another limit.
- **What does "coolest" mean?** Here it's the fewest minutes of hot water, and then the lowest mean water temperature. Hours in the air are shown beside the rank and don't affect it, so a plot that dries at noon can rank well.
- **What is a "sudden" swing?** The figures that the inference uses are judgment, and were tried only on simulated loggers. They should be checked against a plot whose height has been measured.
- **Who may see a farm?** The spec doesn't say. Only the people whom its officers add can, and each of them sees all of its plots.

## Rules that must always hold
1. Every logged minute is counted exactly once, as submerged, exposed or uncertain, even if a file is uploaded twice.
2. A reading judged to be in air never enters a water temperature figure. Nor does an uncertain one.
3. Plots are ranked only over periods when all the compared loggers were recording.
4. The service doesn't guess. Where it doesn't know the tide or the plot's depth, the time is uncertain, and a plot that's largely uncertain gets no rank.
5. An upload is saved whole or not at all, and never changes a temperature that's already saved.
6. Only a farm's own people see it, and only its officers change it.
