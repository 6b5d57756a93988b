#!/bin/sh
# Only an optimized build shows the real times.
stet build bench/prediction_speed.stet -o tmp/prediction_speed && tmp/prediction_speed
