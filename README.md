# Heat on Seaweed Plots

An HTTP service that separates underwater from exposed logger readings on tidal seaweed farms, and compares the heat that plots endured.
