#!/bin/sh
# An optimized build has larger stack frames than a test's, so that's the one to try.
set -e
stet build bench/long_lines.stet -o tmp/long_lines
tmp/long_lines
