#!/bin/sh
# Only an optimized build shows the real times.
stet build bench/fit_speed.stet -o tmp/fit_speed && tmp/fit_speed
