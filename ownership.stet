// Works out whose a block is, from its words alone.
//
// A tag scores 0 for each word that reads clean with it, 1 for each that reads repaired, and 2 for
// any other. The lowest score is the owner, and on a tie there's none. A code can have 32,768 tags,
// so they aren't scored one by one. Two shortcuts settle most blocks:
// - The tag of the first clean word is scored alone, and wins if it averages less than 1 a word.
// - If no word is clean and all have the same damage, as a stuck bit leaves them, the owner is the
//   one tag that repairs the first word. If several do, or none does, there's no owner.
//
// In any other block, each word votes for the few tags that can read it, which is far slower.

must only panic explicitly

part proofs/votes

import ./matrix
import ./parity_tags { Code, Word }

// A block's owner, by the rule.
pub spec fn owner_of(code: Code, words: [Word]) -> Int? {
  opaque

  claim if result is some(tag) { owns(code, words, tag) }
  claim every tag in 0..code.tag_count() { owns(code, words, tag) == (result == tag) }

  range_list(0, code.tag_count()).find_where(tag => owns(code, words, tag))
}

// Whether a tag scores lower than every other.
pub spec fn owns(code: Code, words: [Word], tag: Int) -> Bool {
  0 <= tag < code.tag_count() and every other in 0..code.tag_count() {
    other == tag or score(code, words, tag) < score(code, words, other)
  }
}

pub spec fn score(code: Code, words: [Word], tag: Int) -> Int {
  words.sum(word => word_score(code, word, tag))
}

pub spec fn word_score(code: Code, word: Word, tag: Int) -> Int {
  opaque

  claim 0 <= result <= 2

  if not (code.fits(word) and 0 <= tag < code.tag_count()) { return 2 }
  match code.decode(word, tag) {
    :clean(_) => 0
    :repaired(_, _) => 1
    else => 2
  }
}

pub spec fn all_fit(code: Code, words: [Word]) -> Bool {
  every word in words { code.fits(word) }
}

// Returns the tag that owns a block with these words, or none if tags tie.
pub fn find_owner(code: Code, words: [Word]) -> Int? {
  proved require all_fit(code, words), code.tag_count() >= 2
  claim result == owner_of(code, words)

  match survey(code, words) {
    // One word gives any two tags 2 or more between them. So a tag that averages less than 1 beats
    // all the rest, which settles nearly every block.
    :first_clean(tag) => if score_of(code, words, tag) < words.size {
      proof a_low_score_wins(code, words, tag)
      return tag
    }
    // A word's scores depend only on its syndrome, so here one word speaks for the block.
    :damaged_alike => {
      owner = sole_repairer(code, words[0])
      proof the_sole_repairer_owns(code, words, owner)
      return owner
    }
    :damaged_differently => {}
  }

  votes = count_votes(code, words)
  leader = sole_leader(votes)
  proof the_leader_owns(code, words, votes, leader)
  leader
}

// Returns the tag that a word reads clean with. No word has two.
fn clean_tag(code: Code, word: Word) -> Int? {
  require code.fits(word)
  claim if result is some(tag) { 0 <= tag < code.tag_count() }
  claim every tag in 0..code.tag_count() {
    (result == tag) == (word_score(code, word, tag) == 0)
  } by {
    clean_for_one_tag(code, word, tag, 0)
  }

  match code.decode(word, 0) {
    :clean(_) => 0
    :wrong_tag(owner) => owner
    :repaired(_, _) | :uncorrectable => none
  }
}

// Returns the tag whose read of a word repairs this bit. That's the tag that the word would be
// clean with if the bit were flipped back, so trying each bit finds every tag that repairs it.
fn repairer_of(code: Code, word: Word, bit: Int) -> Int? {
  proved require code.fits(word), 0 <= bit < code.stored_bits()
  claim if result is some(tag) { 0 <= tag < code.tag_count() }
  claim every tag in 0..code.tag_count() {
    (result == tag) == (repaired_bit(code, word, tag) == bit)
  } by {
    a_repair_is_a_flip_from_clean(code, word, tag, bit)
  }

  clean_tag(code, code.flip(word, bit))
}

type Survey =
  | first_clean(Int)  // The tag of the first word that's clean with any.
  | damaged_alike     // No word is clean, and all have one syndrome, as a stuck bit leaves them.
  | damaged_differently

// Says which shortcut, if either, is worth trying. Words with the same syndrome have the same
// damage, and every tag scores them alike.
fn survey(code: Code, words: [Word]) -> Survey {
  proved require all_fit(code, words)
  claim if result is :first_clean(tag) { 0 <= tag < code.tag_count() }
  claim if result is :damaged_alike { are_damaged_alike(code, words) }

  first = words.first() else return :damaged_differently
  syndrome = code.syndrome(first, 0)
  if clean_tag(code, first) is some(tag) { return :first_clean(tag) }

  // Words with the first one's syndrome aren't clean either, so this looks for one that differs.
  for at in 1..words.size {
    if code.syndrome(words[at], 0) != syndrome {
      // Asking this word here, and not with the rest, saves working out its syndrome again.
      if clean_tag(code, words[at]) is some(tag) { return :first_clean(tag) }
      tag = first_clean_tag(code, words[at + 1..]) else return :damaged_differently
      return :first_clean(tag)
    }
  }

  :damaged_alike
}

fn first_clean_tag(code: Code, words: [Word]) -> Int? {
  proved require all_fit(code, words)
  claim if result is some(tag) { 0 <= tag < code.tag_count() }

  for word in words {
    if clean_tag(code, word) is some(tag) { return tag }
  }

  none
}

// Returns the tag that reads a word as repaired, unless none does or several do.
fn sole_repairer(code: Code, word: Word) -> Int? {
  proved require code.fits(word)
  claim repairs_alone(code, word, result)

  var found: Int? = none
  for bit in 0..code.stored_bits() {
    invariant if found is some(tag) { 0 <= tag < code.tag_count() }
    invariant every tag in 0..code.tag_count() {
      (found == tag) == (0 <= repaired_bit(code, word, tag) < bit)
    }

    tag = repairer_of(code, word, bit) else continue
    if found is some(rival) {
      prove rival != tag and word_score(code, word, rival) == 1 and word_score(code, word, tag) == 1
      return none
    }

    found = tag
  }

  prove every tag in 0..code.tag_count() { (found == tag) == (word_score(code, word, tag) == 1) }
  found
}

fn score_of(code: Code, words: [Word], tag: Int) -> Int {
  proved require all_fit(code, words), 0 <= tag < code.tag_count()
  claim result == score(code, words, tag)

  var total = 0
  for at, word in words {
    invariant total == score(code, words[..at], tag) and 0 <= total <= 2 * at

    total += match code.decode(word, tag) {
      :clean(_) => 0
      :repaired(_, _) => 1
      :wrong_tag(_) | :uncorrectable => 2
    }
  }

  total
}

// A tag's votes are how far it scores below the worst, which is 2 for each word. A tag that can
// read none of the words is left out.
fn count_votes(code: Code, words: [Word]) -> Map<Int, Int> {
  proved require all_fit(code, words)
  claim are_votes_of(result, code, words)

  var votes = Map<Int, Int>()
  for at, word in words {
    invariant are_votes_of(votes, code, words[..at])

    add_votes(code, word, edit votes)
  }

  votes
}

fn add_votes(code: Code, word: Word, edit votes: Map<Int, Int>) {
  proved require code.fits(word),
    every tag, count in votes { 0 <= tag < code.tag_count() and 0 < count < 1 << 60 }
  claim every tag, count in votes { 0 <= tag < code.tag_count() and 0 < count }
  claim every tag in 0..code.tag_count() {
    votes_for(votes, tag) == votes_for(old votes, tag) + 2 - word_score(code, word, tag)
  }

  if clean_tag(code, word) is some(tag) {
    votes.get_or_insert(tag, 0) += 2
    prove every other in 0..code.tag_count() {
      other == tag or word_score(code, word, other) == 2
    } by {
      clean_for_one_tag(code, word, tag, other)
    }

    return
  }

  for bit in 0..code.stored_bits() {
    invariant every tag in 0..code.tag_count() {
      votes_for(votes, tag)
        == votes_for(old votes, tag) + Int(0 <= repaired_bit(code, word, tag) < bit)
    }

    if repairer_of(code, word, bit) is some(tag) { votes.get_or_insert(tag, 0) += 1 }
  }
}

// Returns the tag that has more votes than any other.
fn sole_leader(votes: Map<Int, Int>) -> Int? {
  proved require every _, count in votes { count > 0 }
  claim leads(votes, result)

  var leader: Int? = none, most = 0

  // The first tag and the last that were seen to have the most votes.
  spec var first = 0
  spec var last = 0
  for tag, count in votes {
    invariant most >= 0 and every seen, n in votes { _rest.has(seen) or n <= most }
    invariant if most == 0 {
      leader is none
    } else {
      votes.get(first) == most
        and votes.get(last) == most
        and not _rest.has(first)
        and if first == last { leader == first } else { leader is none }
    }

    invariant if leader is some(best) {
      every seen, n in votes { _rest.has(seen) or seen == best or n < most }
    }

    if count >= most {
      spec last = tag
    }

    if count > most {
      leader = tag
      most = count
      spec first = tag
    } else if count == most {
      leader = none
    }
  }

  leader
}
