#!/bin/sh
# Proves a program that adds this package and cites its promises. That proves the package's lemmas
# again, without what's saved in proofs/found, so it can fail where `stet prove` passes here.
set -eu

package=$PWD
app=$(mktemp -d)
trap 'rm -rf "$app"' EXIT
cd "$app"
stet new . tool empty
stet add "$package" ecc/parity_tags
rm -f src/main.tests

cat > src/main.stet <<'END'
import ecc/parity_tags { Code, Reading }

fn read_after_a_flip(code: Code, data: u64, tag: Int, bit: Int) -> Reading {
  require data <= code.max_data, 0 <= tag < code.tag_count(), 0 <= bit < code.stored_bits()
  claim result == :repaired(data, bit)

  proof parity_tags.one_flip_is_repaired(code, data, tag, bit)
  code.decode(code.flip(code.encode(data, tag), bit), tag)
}

fn main() { Console.print("{read_after_a_flip(Code.new(64, 8, 4), 1234, 5, 17)}") }
END

stet prove --thorough
