#!/bin/sh
# Times suggestions in an optimized build, as users have. A .stet script in this folder would get a
# development build, which takes up to twice as long.
set -eu

folder=$(mktemp -d)
trap 'rm -rf "$folder"' EXIT
stet build tests/typing_limits.stet -o "$folder/typing"
"$folder/typing"
