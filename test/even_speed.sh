#!/bin/sh
# Only an optimized build shows the real times.
stet build bench/even_speed.stet -o tmp/even_speed && tmp/even_speed
