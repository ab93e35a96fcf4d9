#!/bin/sh
# Crosses a hundred megabytes of each hostile sample in an optimized build. A search that had become
# quadratic would take hours, so the time limit catches one whatever its own count says.
set -e

mkdir -p tmp
stet build bench/hostile.stet -o tmp/hostile
timeout 120 tmp/hostile
