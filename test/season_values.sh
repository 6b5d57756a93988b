#!/bin/sh
# Only an optimized build shows the real times.
stet build bench/season_values.stet -o tmp/season_values && tmp/season_values
