#!/bin/sh
# Proves a program that adds this package and cites its promises. That proves the package's lemmas
# again, without what's saved in proofs/found, so it can fail where `stet prove` passes here.
set -eu

package=$PWD
app=$(mktemp -d)
trap 'rm -rf "$app"' EXIT
cd "$app"
stet new . tool empty
stet add "$package" ecc/parity_tags
rm -f src/main.tests

cat > src/main.stet <<'END'
import ecc/parity_tags { Code, Reading, Word }
import ecc/parity_tags/costs
import ecc/parity_tags/memory { Handle, Memory }

fn read_after_a_flip(code: Code, data: u64, tag: Int, bit: Int) -> Reading {
  require data <= code.max_data, 0 <= tag < code.tag_count(), 0 <= bit < code.stored_bits()
  claim result == :repaired(data, bit)

  proof parity_tags.one_flip_is_repaired(code, data, tag, bit)
  code.decode(code.flip(code.encode(data, tag), bit), tag)
}

// This cites each of the package's other public lemmas.
pub proof fn cites_the_rest(code: Code, wide: Code, word: Word, columns: [u16]) {
  require code.fits(word), code.shape.tag_bits == 4, wide.shape.tag_bits == 7, columns.size == 72
  require code.shape.data_bits == 64, code.shape.check_bits == 8
  require wide.shape.data_bits == 64, wide.shape.check_bits == 8
  claim wide.decode(code.encode(word.data, 5), 5) == :clean(word.data)

  parity_tags.a_wrong_tag_is_caught(code, word.data, 5, 6)
  parity_tags.a_reading_is_never_made_up(code, word, 5)
  parity_tags.a_stale_read_sees_a_flip(code, word.data, 5, 6, 17)
  parity_tags.two_flips_return_no_data(code, word.data, 5, 3, 40)
  parity_tags.a_flip_adds_its_column(code, word, 5, 17)
  parity_tags.the_syndrome_decides(code, word, 5)
  parity_tags.no_matrix_has_refused_widths(64, 8, columns, columns[..8])
  parity_tags.every_code_tells_faults_apart(code)
  parity_tags.the_widths_decide_the_code(code, code)
  parity_tags.a_wider_tag_just_adds_columns(code, wide)
  parity_tags.a_wider_tag_only_shifts_the_blame(code, wide, word, 5)
  parity_tags.a_wider_tag_writes_the_same_word(code, wide, word.data, 5)
  parity_tags.an_undamaged_word_is_clean(wide, word.data, 5)
}

fn tally_both(code: Code) -> (costs.Tally, costs.Tally) {
  claim costs.tallies_flips(result.0, code, 2) and costs.tallies_stale_reads(result.1, code, 1)

  (costs.tally_flips(code, 2), costs.tally_stale_reads(code, 1))
}

// This chains the memory's claims, from any memory at all to a load after a flip.
fn store_flip_and_load(edit ram: Memory, data: u64, bit: Int) -> u64? {
  require data <= ram.code.max_data, 0 <= bit < ram.code.stored_bits()
  claim succeeds and (result is none or result == data)

  handle = ram.allocate() catch _ { return none }
  spec zero = ram.code.encode(0, handle.tag)
  prove memory.is_written_as(ram.code, zero, 0, handle.tag)
  prove ram.is_sound_for(handle)
  ram.store(handle, 0, data)
  ram.flip(handle.block, 0, bit)
  spec words = ram.block(handle.block)
  prove words[0] == ram.code.flip(ram.code.encode(data, handle.tag), bit)
  prove ram.holds(handle, 0, data)
  prove every at in 1..words.size { words[at] == zero }
  prove words[1..].count(word => memory.has_a_flip(ram.code, word, handle.tag)) == 0
  prove ram.is_sound_for(handle)
  ram.load(handle, 0).data
}

fn free_with_a_wrong_tag(edit ram: Memory, handle: Handle) {
  require ram.fits(handle)
  claim if (old ram).has_wrong_tag(handle) { fails and identical(ram, old ram) }

  ram.free(handle)
}

fn clear_lowest_bit(edit ram: Memory, handle: Handle) {
  require ram.fits(handle)
  claim if (old ram).is_sound_for(handle) { succeeds }

  _ = ram.store_masked(handle, 0, 0, mask: 1)
}

fn scrub_harmlessly(edit ram: Memory) -> Int {
  claim memory.keeps_contents(ram.code, ram.block(0), (old ram).block(0))

  ram.scrub().repaired_words
}

fn main() {
  code = Code.new(64, 8, 4)
  var ram = Memory.new(code, 2, 4)
  Console.print("{store_flip_and_load(edit ram, 1234, 17) else 0} {scrub_harmlessly(edit ram)}")
  clear_lowest_bit(edit ram, Handle { block: 0, tag: 0 })
  free_with_a_wrong_tag(edit ram, Handle { block: 0, tag: 1 })
  Console.print("{read_after_a_flip(code, 1234, 5, 17)} {tally_both(code)}")
}
END

stet prove --thorough
