// Why the rule for a block's owner is safe while no word has two flips.
//
// A clean word scores 0 for its own tag and 2 for any other. A flipped one scores 1 for its own,
// and at least 1 for any other. So no tag beats the real one, and one clean word rules out a tie.

part of memory

proof fn a_held_word_is_read(code: Code, word: Word, data: u64, tag: Int) {
  require code.fits(word), 0 <= tag < code.tag_count()
  claim if is_written_as(code, word, data, tag) {
    code.decode(word, tag) is :clean(found) | :repaired(found, _) and found == data
  }

  if not is_written_as(code, word, data, tag) { return }
  parity_tags.an_undamaged_word_is_clean(code, data, tag)
  prove every bit in 0..code.stored_bits() {
    code.decode(code.flip(code.encode(data, tag), bit), tag) == :repaired(data, bit)
  } by {
    parity_tags.one_flip_is_repaired(code, data, tag, bit)
  }
}

// Whether a word scores no worse for its own tag than for another, which can't read it as clean.
spec fn favors(code: Code, word: Word, tag: Int, other: Int) -> Bool {
  word_score(code, word, tag) <= 1
    and word_score(code, word, other) >= 1
    and if not has_a_flip(code, word, tag) or not can_mistake_a_tag(code) {
      word_score(code, word, other) == 2
    }
}

proof fn a_word_favors_its_tag(code: Code, word: Word, data: u64, tag: Int, other: Int) {
  require code.fits(word), 0 <= tag < code.tag_count(), 0 <= other < code.tag_count(), other != tag
  require is_written_as(code, word, data, tag)
  claim favors(code, word, tag, other)

  spec written = code.encode(data, tag)
  a_held_word_is_read(code, word, data, tag)
  parity_tags.a_wrong_tag_is_caught(code, word.data, tag, other)
  if word != written {
    prove every bit in 0..code.stored_bits() {
      if word == code.flip(written, bit) { favors(code, word, tag, other) }
    } by {
      parity_tags.a_stale_read_sees_a_flip(code, data, tag, other, bit)
      prove is_mistaken(code, data, tag, bit, other)
        == (code.decode(word, other) is :repaired(_, _))
      prove if is_mistaken(code, data, tag, bit, other) { can_mistake_a_tag(code) }
    }
  }
}

proof fn a_block_favors_its_tag(code: Code, words: [Word], tag: Int, other: Int) {
  require all_fit(code, words),
    are_under(code, words, tag),
    0 <= other < code.tag_count(),
    other != tag
  claim every word in words { favors(code, word, tag, other) }
  claim score(code, words, tag) <= score(code, words, other)
  claim if any word in words { word_score(code, word, other) == 2 } {
    score(code, words, tag) < score(code, words, other)
  }

  prove every word in words {
    every data: u64 {
      if is_written_as(code, word, data, tag) { favors(code, word, tag, other) }
    }
  } by {
    a_word_favors_its_tag(code, word, data, tag, other)
  }
}

proof fn no_other_tag_owns(code: Code, words: [Word], tag: Int) {
  require all_fit(code, words), are_under(code, words, tag)
  claim owner_of(code, words) is none or owner_of(code, words) == tag

  if owner_of(code, words) is some(other) and other != tag {
    a_block_favors_its_tag(code, words, tag, other)
  }
}

proof fn one_flip_leaves_the_owner(code: Code, words: [Word], tag: Int) {
  require all_fit(code, words), are_under(code, words, tag)
  require words.size >= 2 or (words.size == 1 and not can_mistake_a_tag(code))
  require words.count(word => has_a_flip(code, word, tag)) <= 1
  claim owner_of(code, words) == tag

  prove words.size == 1 or any word in words { not has_a_flip(code, word, tag) }
  prove every other in 0..code.tag_count() {
    if other != tag { score(code, words, tag) < score(code, words, other) }
  } by {
    a_block_favors_its_tag(code, words, tag, other)
  }

  prove ownership.owns(code, words, tag)
}

proof fn only_the_owner_gets_in(memory: Memory, handle: Handle, offset: Int) {
  require memory.fits(handle), 0 <= offset < memory.words_per_block
  claim if memory.has_wrong_tag(handle) {
    memory.block_denial(handle) is not none and memory.word_denial(handle, offset) is not none
  }

  claim if memory.is_sound_for(handle) { memory.block_denial(handle) is none }

  spec code = memory.code
  spec words = memory.block(handle.block)
  prove every tag in 0..code.tag_count() {
    if tag != handle.tag and are_under(code, words, tag) {
      owner_of(code, words) != handle.tag and word_score(code, words[offset], handle.tag) != 0
    }
  } by {
    // A wrong tag neither owns the block nor reads any of its words as clean.
    no_other_tag_owns(code, words, tag)
    a_block_favors_its_tag(code, words, tag, handle.tag)
  }

  if memory.is_sound_for(handle) { one_flip_leaves_the_owner(code, words, handle.tag) }
}

proof fn a_sound_word_is_read(memory: Memory, handle: Handle, offset: Int) {
  require memory.fits(handle), 0 <= offset < memory.words_per_block, memory.is_sound_for(handle)

  spec code = memory.code
  spec word = memory.block(handle.block)[offset]
  claim code.decode(word, handle.tag) is :clean(_) | :repaired(_, _)

  prove every data: u64 {
    if is_written_as(code, word, data, handle.tag) {
      code.decode(word, handle.tag) is :clean(_) | :repaired(_, _)
    }
  } by {
    a_held_word_is_read(code, word, data, handle.tag)
  }
}

proof fn a_scrub_keeps_contents(code: Code, words: [Word], before: [Word]) {
  require all_fit(code, before), is_scrub_of(code, words, before)
  claim keeps_contents(code, words, before)

  prove words.size == before.size
  prove every tag in 0..code.tag_count() {
    every at, word in before {
      every data: u64 {
        if data <= code.max_data
            and are_under(code, before, tag)
            and is_written_as(code, word, data, tag) {
          words[at] == word or words[at] == code.encode(data, tag)
        }
      }
    }
  } by {
    // Any repair is made under the real tag.
    no_other_tag_owns(code, before, tag)

    // That tag reads the data that was written, so a repair puts the word back.
    a_held_word_is_read(code, word, data, tag)
    prove words[at] == word or words[at] == repair(code, word, tag)
  }
}
