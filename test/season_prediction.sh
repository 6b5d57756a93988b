#!/bin/sh
# Only an optimized build shows the real times.
stet build bench/season_prediction.stet -o tmp/season_prediction && tmp/season_prediction
