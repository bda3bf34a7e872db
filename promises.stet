// The package's promises, proved for every code, data and tag. A caller's own proofs can cite them.

part of parity_tags

pub proof fn an_undamaged_word_is_clean(code: Code, data: u64, tag: Int) {
  require data <= code.max_data, 0 <= tag < code.tag_count()
  claim code.decode(code.encode(data, tag), tag) == :clean(data)

  prove code.syndrome(code.encode(data, tag), tag) == 0
}

pub proof fn one_flip_is_repaired(code: Code, data: u64, tag: Int, bit: Int) {
  require data <= code.max_data, 0 <= tag < code.tag_count(), 0 <= bit < code.stored_bits()
  claim code.decode(code.flip(code.encode(data, tag), bit), tag) == :repaired(data, bit)

  spec damaged = code.flip(code.encode(data, tag), bit)
  if bit < code.shape.data_bits {
    a_data_flip_is_recognized(code, data, bit)
    prove code.syndrome(damaged, tag) == code.data_check(data) ^ code.data_check(damaged.data)
  } else {
    prove code.syndrome(damaged, tag) == u16(1) << (bit - code.shape.data_bits)
  }

  prove means(code.verdicts, code.syndrome(damaged, tag), :flipped(u8(bit)))
  prove code.flip(damaged, bit).data == data
}

pub proof fn a_wrong_tag_is_caught(code: Code, data: u64, owner: Int, tag: Int) {
  require data <= code.max_data, 0 <= owner < code.tag_count(), 0 <= tag < code.tag_count()
  require tag != owner
  claim code.decode(code.encode(data, owner), tag) == :wrong_tag(owner)

  prove code.syndrome(code.encode(data, owner), tag) == code.tag_checks[owner ^ tag]
}

// A flip changes only one byte, so the other seven tables cancel out.
proof fn a_data_flip_is_recognized(code: Code, data: u64, bit: Int) {
  require 0 <= bit < code.shape.data_bits

  spec flipped = data ^ (u64(1) << bit)
  claim means(code.verdicts, code.data_check(data) ^ code.data_check(flipped), :flipped(u8(bit)))

  spec table = code.byte_checks[bit / 8]
  spec value = Int(u8.wrap(data >> (8 * (bit / 8))))
  prove every byte in 0..8 {
    Int(u8.wrap(flipped >> (8 * byte)))
      == if byte == bit / 8 { value ^ (1 << (bit % 8)) } else { Int(u8.wrap(data >> (8 * byte))) }
  }

  prove code.data_check(data) ^ code.data_check(flipped)
      == table[value] ^ table[value ^ (1 << (bit % 8))] by {
    cases bit / 8
  }
}
