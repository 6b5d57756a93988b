#!/bin/sh
# Only an optimized build shows the real times.
stet build bench/long_lags.stet -o tmp/long_lags && tmp/long_lags
