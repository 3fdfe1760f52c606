#!/bin/sh
# Proves a program that imports the package and relies on its rules. Run it from the package's
# folder after changing a proof. It takes a few minutes.
#
# Such a program repeats the proofs that it needs, and has no copy of proofs/found/. So a proof that
# only just passes in the gate may fail there, and then the program can't be released.
set -eu

package=$PWD
folder=$(mktemp -d)
trap 'rm -rf "$folder"' EXIT
cd "$folder"
stet new . tool empty > /dev/null
stet add "$package" gov/addresses > /dev/null

cat > src/rules.stet <<'END'
import gov/addresses { Address, Builder, Register }

pub fn register_of_one(address: Address) -> Register {
  claim every other: Address { result.has(other) == (other == address) }

  var builder = Builder.new()
  builder.add(address)
  builder.finish()
}
END

stet prove --thorough src/rules.stet
