// Why counting votes, and each shortcut, finds the tag with the lowest score.

part of ownership

spec fn votes_for(votes: Map<Int, Int>, tag: Int) -> Int { votes.get(tag) else 0 }

spec fn are_votes_of(votes: Map<Int, Int>, code: Code, words: [Word]) -> Bool {
  (every tag, count in votes { 0 <= tag < code.tag_count() and count > 0 })
    and every tag in 0..code.tag_count() {
      votes_for(votes, tag) == 2 * words.size - score(code, words, tag)
    }
}

// Whether this is the tag with the most votes, or none if every tag with votes has a rival.
spec fn leads(votes: Map<Int, Int>, leader: Int?) -> Bool {
  if leader is some(tag) {
    votes.has(tag) and every other, count in votes { other == tag or count < votes[tag] }
  } else {
    every tag, count in votes {
      any other, rival in votes { other != tag and rival >= count }
    }
  }
}

// The bit that a read repairs, or -1.
spec fn repaired_bit(code: Code, word: Word, tag: Int) -> Int {
  opaque

  require code.fits(word), 0 <= tag < code.tag_count()
  claim -1 <= result < code.stored_bits() and (result >= 0) == (word_score(code, word, tag) == 1)

  if code.decode(word, tag) is :repaired(_, bit) { bit } else { -1 }
}

// A word is clean for a tag just when every other tag's read names that one.
proof fn clean_for_one_tag(code: Code, word: Word, tag: Int, other: Int) {
  require code.fits(word), 0 <= tag < code.tag_count(), 0 <= other < code.tag_count()
  claim (word_score(code, word, tag) == 0)
    == (code.decode(word, other) == if other == tag { :clean(word.data) } else { :wrong_tag(tag) })
  claim if word_score(code, word, tag) == 0 and other != tag { word_score(code, word, other) == 2 }

  parity_tags.a_reading_is_never_made_up(code, word, tag)
  parity_tags.an_undamaged_word_is_clean(code, word.data, tag)
  if other != tag {
    parity_tags.a_wrong_tag_is_caught(code, word.data, tag, other)
  }
}

proof fn a_repair_is_a_flip_from_clean(code: Code, word: Word, tag: Int, bit: Int) {
  require code.fits(word), 0 <= tag < code.tag_count(), 0 <= bit < code.stored_bits()
  claim (word_score(code, code.flip(word, bit), tag) == 0) == (repaired_bit(code, word, tag) == bit)

  spec flipped = code.flip(word, bit)
  prove code.flip(flipped, bit) == word
  parity_tags.a_reading_is_never_made_up(code, word, tag)
  parity_tags.a_reading_is_never_made_up(code, flipped, tag)
  parity_tags.an_undamaged_word_is_clean(code, flipped.data, tag)
  parity_tags.one_flip_is_repaired(code, flipped.data, tag, bit)
}

proof fn two_tags_share_a_block(code: Code, words: [Word], tag: Int, other: Int) {
  require all_fit(code, words), 0 <= tag < code.tag_count(), 0 <= other < code.tag_count()
  require tag != other
  claim score(code, words, tag) + score(code, words, other) >= 2 * words.size

  prove every word in words {
    word_score(code, word, tag) + word_score(code, word, other) >= 2
  } by {
    clean_for_one_tag(code, word, tag, other)
    clean_for_one_tag(code, word, other, tag)
  }
}

proof fn a_low_score_wins(code: Code, words: [Word], tag: Int) {
  require all_fit(code, words), 0 <= tag < code.tag_count(), score(code, words, tag) < words.size
  claim owns(code, words, tag)

  prove every other in 0..code.tag_count() {
    if other != tag { score(code, words, tag) < score(code, words, other) }
  } by {
    two_tags_share_a_block(code, words, tag, other)
  }
}

spec fn are_damaged_alike(code: Code, words: [Word]) -> Bool {
  not words.is_empty()
    and (every tag in 0..code.tag_count() { word_score(code, words[0], tag) != 0 })
    and every word in words {
      code.matrix_syndrome(word, 0) == code.matrix_syndrome(words[0], 0)
    }
}

// Whether this is the only tag that repairs a word, or none if every tag that does has a rival.
spec fn repairs_alone(code: Code, word: Word, repairer: Int?) -> Bool {
  if repairer is some(tag) {
    0 <= tag < code.tag_count() and every other in 0..code.tag_count() {
      (word_score(code, word, other) == 1) == (other == tag)
    }
  } else {
    every tag in 0..code.tag_count() {
      word_score(code, word, tag) != 1
        or any other in 0..code.tag_count() { other != tag and word_score(code, word, other) == 1 }
    }
  }
}

proof fn the_syndrome_scores(code: Code, word: Word, other: Word, tag: Int) {
  require code.fits(word), code.fits(other), 0 <= tag < code.tag_count()
  require code.matrix_syndrome(word, 0) == code.matrix_syndrome(other, 0)
  claim word_score(code, word, tag) == word_score(code, other, tag)

  matrix.product_of_zero(code.tag_columns)
  prove code.matrix_syndrome(word, tag) == code.matrix_syndrome(other, tag)
  parity_tags.the_syndrome_decides(code, word, tag)
  parity_tags.the_syndrome_decides(code, other, tag)
}

proof fn alike_words_score_alike(code: Code, words: [Word], tag: Int) {
  require all_fit(code, words), are_damaged_alike(code, words), 0 <= tag < code.tag_count()
  claim score(code, words, tag)
    == if word_score(code, words[0], tag) == 1 { words.size } else { 2 * words.size }

  prove every word in words {
    word_score(code, word, tag) == word_score(code, words[0], tag)
  } by {
    the_syndrome_scores(code, word, words[0], tag)
  }
}

proof fn the_sole_repairer_owns(code: Code, words: [Word], repairer: Int?) {
  require all_fit(code, words), are_damaged_alike(code, words), code.tag_count() >= 2
  require repairs_alone(code, words[0], repairer)
  claim if repairer is some(tag) { owns(code, words, tag) }
  claim if repairer is none {
    every tag in 0..code.tag_count() { not owns(code, words, tag) }
  } by {
    prove every tag in 0..code.tag_count() { not owns(code, words, tag) } by {
      // A tag that can't repair the words does no better than any other.
      spec other = if tag == 0 { 1 } else { 0 }
      prove word_score(code, words[0], tag) == 1
        or score(code, words, other) <= score(code, words, tag)
    }
  }

  prove every tag in 0..code.tag_count() {
    score(code, words, tag)
      == if word_score(code, words[0], tag) == 1 { words.size } else { 2 * words.size }
  } by {
    alike_words_score_alike(code, words, tag)
  }
}

proof fn the_leader_owns(code: Code, words: [Word], votes: Map<Int, Int>, leader: Int?) {
  require are_votes_of(votes, code, words), leads(votes, leader), code.tag_count() >= 2
  claim if leader is some(tag) { owns(code, words, tag) }
  claim if leader is none {
    every tag in 0..code.tag_count() { not owns(code, words, tag) }
  } by {
    prove every tag in 0..code.tag_count() { not owns(code, words, tag) } by {
      // A tag with no votes does no better than any other.
      spec other = if tag == 0 { 1 } else { 0 }
      prove votes.has(tag) or score(code, words, other) <= score(code, words, tag)
    }
  }
}
