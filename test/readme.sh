#!/bin/sh
# Adds the package to a new project, as a user would, and runs the example in README.md.
set -eu

package=$PWD
folder=$(mktemp -d)
trap 'rm -rf "$folder"' EXIT
cd "$folder"
stet new . tool empty > /dev/null
stet add "$package" gov/addresses > /dev/null
sed -n '/^```stet$/,/^```$/p' "$package/README.md" | grep -v '^```' > src/main.stet

answer=$(stet run src/main.stet)
if [ "$answer" != "Did you mean one of [11, 15, 9]?" ]; then
  echo "The example printed: $answer"
  exit 1
fi

# The example has no claims, so it shouldn't have to repeat any proofs. packing/lookups.stet says
# what would make it.
stet prove > report.txt 2>&1 || { cat report.txt; exit 1; }
if grep '^Proved' report.txt; then
  echo "A program with no claims had to repeat the package's proofs."
  exit 1
fi
