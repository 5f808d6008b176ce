#!/bin/sh
# A .stet script isn't optimized as a build is, and this one would take minutes.
set -e

folder=$(mktemp -d)
trap 'rm -rf "$folder"' EXIT
stet build tests/lossy_phases.stet -o "$folder/check" > /dev/null
"$folder/check"
