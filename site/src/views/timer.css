p { margin: 0; font-weight: 600; font-variant-numeric: tabular-nums }
