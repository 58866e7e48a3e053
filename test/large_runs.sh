#!/bin/sh
# These runs are too large for a test's unoptimized build.
set -eu

stet build tests/large_runs.stet -o tmp/large_runs
tmp/large_runs
