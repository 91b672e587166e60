#!/bin/sh
# Times the long ribbons on optimized code, which the other tests don't run.
set -e
stet build bench/ribbons.stet -o tmp/ribbons
tmp/ribbons
