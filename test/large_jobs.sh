#!/bin/sh
# Searches and replaces in buffers of a hundred megabytes, in an optimized build. The program times
# each job itself, and the limit here stops one that has become quadratic.
set -e

mkdir -p tmp
stet build bench/large_jobs.stet -o tmp/large_jobs
timeout 120 tmp/large_jobs
