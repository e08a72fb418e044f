#!/bin/sh
# The limits on time are for an optimized build.
set -eu

stet build tests/used_builder.stet -o tmp/used_builder
tmp/used_builder
