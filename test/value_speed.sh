#!/bin/sh
# Only an optimized build shows the real times.
stet build bench/value_speed.stet -o tmp/value_speed && tmp/value_speed
