import ./plain_owner { plain_owner }

test "a block's other words show whose a flipped word is" {
  code = Code.new(64, 8, 4)
  word = code.encode(5678, 1)
  flipped = code.flip(word, 7)
  expect code.decode(flipped, 0) is :repaired(_, 59)
  expect find_owner(code, [flipped, word]) == 1
  expect find_owner(code, [flipped, flipped]) is none
}

test "a block can have an owner though none of its words is clean" {
  code = Code.new(64, each(8, 16), 4)
  words = List.filled_by(8, bit => code.flip(code.encode(5678, 9), bit))
  expect find_owner(code, words) == 9
}

test "the first clean word doesn't decide" {
  code = Code.new(64, 16, 15)
  (ours, theirs) = (code.encode(1, 32_767), code.encode(1, 5))
  expect find_owner(code, [theirs, ours, ours]) == 32_767
  expect find_owner(code, [theirs, ours]) is none
  expect find_owner(code, [theirs, code.flip(ours, 0), code.flip(ours, 1)]) is none
  expect find_owner(code, [theirs] + List.filled_by(3, bit => code.flip(ours, bit))) == 32_767
}

test "a block that no tag can read has no owner" {
  code = Code.new(64, 16, 1)
  ruined = code.flip(code.flip(code.encode(0, 1), 0), 1)
  expect find_owner(code, [ruined, ruined]) is none
}

test "the owner is the plain version's in every small block of a tiny code" {
  (data_bits, check_bits, tag_bits) = each((1, 3, 1), (1, 3, 2), (2, 3, 1))
  code = Code.new(data_bits, check_bits, tag_bits)
  all = List.filled_by(1 << code.stored_bits(), n => Word { data: u64(n / 8), check: u16(n % 8) })
  for a in all {
    expect find_owner(code, [a]) == plain_owner(code, [a])
    for b in all {
      expect find_owner(code, [a, b]) == plain_owner(code, [a, b])
      for c in all {
        expect find_owner(code, [a, b, c]) == plain_owner(code, [a, b, c])
      }
    }
  }
}

// With few tags and few flips, the scores are often close.
type Few = Int where 0 <= it <= 2
type Flips = List<u8> where it.size <= 3
type Block = List<(u64, Few, Flips)> where 1 <= it.size <= 8

test "the owner is the plain version's, however a block is damaged" (block: Block) {
  (data_bits, check_bits, tag_bits) = each((64, 8, 1), (64, 8, 4), (64, 7, 5), (13, 9, 8))
  code = Code.new(data_bits, check_bits, tag_bits)
  var words = List<Word>()
  for (noise, tag, flips) in block {
    var word = code.encode(noise & code.max_data, code.tag_count() - 1 - tag % code.tag_count())
    for bit in flips { word = code.flip(word, Int(bit) % code.stored_bits()) }
    words.push(word)
  }

  expect find_owner(code, words) == plain_owner(code, words)
}

type Runs = List<(List<u64>, Few, Flips)> where it.size <= 4

test "the owner is the plain version's when words in a row have the same damage" (runs: Runs) {
  (data_bits, check_bits, tag_bits) = each((64, 8, 1), (64, 8, 4), (64, 7, 5), (3, 4, 2))
  code = Code.new(data_bits, check_bits, tag_bits)
  var words = List<Word>()
  for (noises, tag, flips) in runs {
    for noise in noises {
      var word = code.encode(noise & code.max_data, tag % code.tag_count())
      for bit in flips { word = code.flip(word, Int(bit) % code.stored_bits()) }
      words.push(word)
    }
  }

  expect find_owner(code, words) == plain_owner(code, words)
}
