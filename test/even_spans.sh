#!/bin/sh
# Only an optimized build shows the real times.
stet build bench/even_spans.stet -o tmp/even_spans && tmp/even_spans
