#!/bin/sh
# The limits on running backward are for an optimized build, which a .stet script here doesn't get.
set -eu

scratch=$(mktemp -d)
trap 'rm -rf "$scratch"' EXIT

stet build speed/many_gaps.stet -o "$scratch/many_gaps"
"$scratch/many_gaps"
