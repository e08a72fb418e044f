#!/bin/sh
# The limits on time are for an optimized build.
set -eu

stet build bench/used_builder.stet -o tmp/used_builder
tmp/used_builder
