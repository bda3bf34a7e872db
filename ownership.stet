// Works out whose a block is, from its words alone.
//
// A tag scores 0 for each word that reads clean with it, 1 for each that reads repaired, and 2 for
// any other. The lowest score is the owner, and on a tie there's none. A code can have 32,768 tags,
// so they aren't scored one by one. Each word names the few tags that can read it.

must only panic explicitly

import ./parity_tags { Code, Word }

// Returns the tag that owns a block with these words, or none if tags tie.
pub fn find_owner(code: Code, words: [Word]) -> Int? {
  // One word gives any two tags 2 or more between them. So a tag that averages less than 1 beats
  // all the rest, which settles nearly every block.
  if first_clean_tag(code, words) is some(tag) and score_of(code, words, tag) < words.size {
    return tag
  }

  sole_leader(count_votes(code, words))
}

// Returns the tag that a word reads clean with. No word has two.
fn clean_tag(code: Code, word: Word) -> Int? {
  match code.decode(word, 0) {
    :clean(_) => 0
    :wrong_tag(owner) => owner
    :repaired(_, _) | :uncorrectable => none
  }
}

fn first_clean_tag(code: Code, words: [Word]) -> Int? {
  for word in words {
    if clean_tag(code, word) is some(tag) { return tag }
  }

  none
}

fn score_of(code: Code, words: [Word], tag: Int) -> Int {
  var total = 0
  for word in words {
    total += match code.decode(word, tag) {
      :clean(_) => 0
      :repaired(_, _) => 1
      :wrong_tag(_) | :uncorrectable => 2
    }
  }

  total
}

// A tag's votes are how far it scores below the worst, which is 2 for each word. A tag that can
// read none of the words is left out.
fn count_votes(code: Code, words: [Word]) -> Map<Int, Int> {
  var votes = Map<Int, Int>()
  for word in words { add_votes(code, word, edit votes) }
  votes
}

fn add_votes(code: Code, word: Word, edit votes: Map<Int, Int>) {
  if clean_tag(code, word) is some(tag) {
    votes.get_or_insert(tag, 0) += 2
    return
  }

  // A word reads repaired with just the tags that it's one flip away from.
  for bit in 0..code.stored_bits() {
    if clean_tag(code, code.flip(word, bit)) is some(tag) { votes.get_or_insert(tag, 0) += 1 }
  }
}

// Returns the tag that has more votes than any other.
fn sole_leader(votes: Map<Int, Int>) -> Int? {
  var leader: Int? = none, most = 0
  for tag, count in votes {
    if count > most {
      leader = tag
      most = count
    } else if count == most {
      leader = none
    }
  }

  leader
}
