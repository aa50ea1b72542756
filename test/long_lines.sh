#!/bin/sh
# An optimized build has larger stack frames than a test's, so that's the one to try.
set -e
stet build bench/long_lines.stet -o tmp/long_lines

# It needs under a second. If the time grew with the square of a line's length, it would be minutes.
timeout 60 tmp/long_lines
