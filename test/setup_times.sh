#!/bin/sh
# Setup's times only mean something in an optimized build, which a .stet script doesn't get.
set -e
stet build bench/setup.stet -o tmp/setup_times
tmp/setup_times
