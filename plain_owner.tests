// The owner of a block, straight from the rule: every tag is scored on every word.

import ./parity_tags { Code, Word }

pub fn plain_owner(code: Code, words: [Word]) -> Int? {
  scores = List.filled_by(code.tag_count(), tag => words.sum(word => match code.decode(word, tag) {
    :clean(_) => 0
    :repaired(_, _) => 1
    else => 2
  }))

  lowest = try scores.min()
  if scores.count(score => score == lowest) == 1 { scores.find(lowest) } else { none }
}
