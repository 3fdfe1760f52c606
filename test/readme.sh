#!/bin/sh
# Adds the package to a new project, as a user would, and runs the example in README.md.
set -eu

package=$PWD
folder=$(mktemp -d)
trap 'rm -rf "$folder"' EXIT
cd "$folder"
stet new . tool empty > /dev/null
stet add "$package" gov/addresses > /dev/null
sed -n '/^```stet$/,/^```$/p' "$package/README.md" | grep -v '^```' > example.txt

# Runs the example as if house $1, street $2 and town $3 had been typed, and expects it to print $4.
expect_answer() {
  sed -e "s/Number.parse(\"13\")/Number.parse(\"$1\")/" \
    -e "s/(town, street) = .*/(town, street) = (\"$3\", \"$2\")/" example.txt > src/main.stet
  answer=$(stet run src/main.stet)
  if [ "$answer" != "$4" ]; then
    echo "For $1 $2, $3, the example printed: $answer"
    exit 1
  fi
}

expect_answer 4 "Mill Lane" Ashby "Which apartment, of 101-102?"
expect_answer 13 "Mill Lane" Ashby "Did you mean one of [11, 15, 9]?"
expect_answer 13 "Mill Ln" Ashby "Which street: Mill Lane?"
expect_answer 13 "Lane Mill" Ashby "No street is like that."
expect_answer 13 "Mill Lane" ashbi "Which town: Ashby?"
expect_answer 13 "Mill Lane" Bray "No town is like that."

# Whatever is typed, and whichever of the example's two sides have houses, it prints one line. That's
# a statement, or a question with something to choose from.
choices='(Which apartment, of [0-9].*|Did you mean one of \[[0-9].*\]|Which (street|town): [A-Z].*)\?'
for left_out in 'no such line' 'apartment: Number' 'u32(9)' 'builder.add'; do
  grep -v "$left_out" example.txt | sed -e 's/^fn main()/fn ask(typed: Str, street: Str, town: Str)/' \
    -e 's/Number.parse("13")/Number.parse(typed)/' -e '/(town, street) = /d' > src/main.stet
  cat >> src/main.stet <<'END'
fn main() {
  for house in ["4", "4A", "9", "12", "13"] {
    for street in ["Mill Lane", "Mill Ln", "Lane Mill", ""] {
      for town in ["Ashby", "ashbi", "Bray", ""] { ask(house, street, town) }
    }
  }
}
END
  stet run src/main.stet > answers.txt
  if grep -vxE "[A-Z][A-Za-z0-9' ]*\.|$choices" answers.txt || [ "$(wc -l < answers.txt)" -ne 80 ]; then
    echo "Without '$left_out', the example didn't always give an answer that a user can follow."
    exit 1
  fi
done

# Without number 4's apartments, the even side has no houses.
grep -v 'apartment: Number' example.txt > odd_side.txt
mv odd_side.txt example.txt
expect_answer 12 "Mill Lane" Ashby "There are no houses on that side of the street."

# The example has no claims, so it shouldn't have to repeat any proofs. register/README.md says
# what would make it.
stet prove > report.txt 2>&1 || { cat report.txt; exit 1; }
if grep '^Proved' report.txt; then
  echo "A program with no claims had to repeat the package's proofs."
  exit 1
fi
