// Works out every number of a report by really flipping bits and reading with each tag, and
// compares them with what's printed. It shares no code with costs.stet.

import parity_tags { Code, Word }
import parity_tags/costs

data Reads { all: Int = 0, wrong_tag: Int = 0, uncorrectable: Int = 0 }

// Reads the word after each way to flip `flips` more of the bits below `end`.
fn read_damaged(code: Code, word: Word, tag: Int, flips: Int, end: Int, edit reads: Reads) {
  claim terminates

  if flips > 0 {
    for bit in 0..end {
      // allow(deep-input): each call flips a lower bit, and a word has at most 80.
      read_damaged(code, code.flip(word, bit), tag, flips - 1, bit, edit reads)
    }

    return
  }

  reads.all += 1
  match code.decode(word, tag) {
    :clean(_) | :repaired(_, _) => {}
    :wrong_tag(_) => reads.wrong_tag += 1
    :uncorrectable => reads.uncorrectable += 1
  }
}

// Long division, which drops whatever is left after two decimal places.
fn share(part: Int, whole: Int) -> Text {
  if whole == 0 { return "-" }
  rest = 100 * part % whole
  "{100 * part / whole}.{10 * rest / whole}{10 * (10 * rest % whole) / whole}%"
}

fn plain_rows(data_bits: Int, check_bits: Int, max_flips: Int) -> List<Text> {
  var rows = List<Text>(), blamed = List.filled(max_flips + 1, 0)
  for tag_bits in 0..check_bits {
    code = Code.new(data_bits, check_bits, tag_bits) catch _ { break }
    owner = code.tag_count() * 2 / 3
    word = code.encode(0x9e37_79b9_7f4a_7c15 & code.max_data, owner)
    var row = "{tag_bits}"
    for flips in 2..=min(max_flips, code.stored_bits()) {
      var owned = Reads {}
      read_damaged(code, word, owner, flips, code.stored_bits(), edit owned)
      row.add(" {share(owned.uncorrectable, owned.all)} {owned.wrong_tag - blamed[flips]}")
      blamed[flips] = owned.wrong_tag
    }

    var stale = Reads {}
    for tag in 0..code.tag_count() {
      if tag != owner {
        read_damaged(code, word, tag, 1, code.stored_bits(), edit stale)
      }
    }

    rows.push("{row} {share(stale.wrong_tag + stale.uncorrectable, stale.all)}")
  }

  rows
}

fn check_report(data_bits: Int, check_bits: Int, max_flips: Size) {
  expected = plain_rows(data_bits, check_bits, max_flips)
  report = costs.report(data_bits, check_bits, max_flips) catch _ { "" }

  // The title begins with a number too.
  lines = report.lines().map(line => line.words().list().join(" "))
  printed = lines.filter(line => line[0].is_digit() and not line.contains("bits"))
  if printed != expected {
    panic("widths {data_bits} and {check_bits} should give {expected}, and not {printed}")
  }
}

fn main() {
  // These are the narrowest and widest words, and those on each side of where a code becomes too
  // dense for odd columns, or impossible.
  for data_bits in [1, 2, 4, 5, 11, 12, 26, 27, 57, 58, 64] {
    for check_bits in 1..=16 { check_report(data_bits, check_bits, 3) }
  }

  for check_bits in [7, 8, 16] { check_report(64, check_bits, 4) }

  // These go on until every bit has flipped.
  for check_bits in [4, 5, 10] { check_report(8, check_bits, 20) }

  Console.print("the reports give what reads really answer")
}
