// The widths of a code, and which of them are possible.
//
// A read's syndrome is the xor of the check bits that it finds and those that it expects. There are
// 2^check_bits syndromes. Each stored bit needs one to itself, so that its flip can be repaired.
// The differences between two tags need 2^tag_bits more, counting zero for a clean read. limit.stet
// proves that no matrix can do with fewer, and matrix.stet builds one whenever there are that many.

must only panic explicitly

pub const max_data_bits = 64

// A code keeps a table with an entry for each syndrome.
pub const max_check_bits = 16

pub type DataBits = Int where 1 <= it <= max_data_bits
pub type CheckBits = Int where 1 <= it <= max_check_bits
pub type TagBits = Int where 0 <= it < max_check_bits

// Why there's no code with the widths that were asked for.
pub type Refusal =
  | data_bits_out_of_range
  | check_bits_out_of_range
  | negative_tag_bits
  | too_few_check_bits
  | tag_too_wide(TagBits)  // This holds the widest tag that fits.

pub Refusal is Shown {
  fn text(self) -> Text {
    match self {
      :data_bits_out_of_range => "a word needs 1 to {max_data_bits} data bits"
      :check_bits_out_of_range => "a word needs 1 to {max_check_bits} check bits"
      :negative_tag_bits => "a tag can't have a negative width"
      :too_few_check_bits => "there are too few check bits to repair a flip, even with no tag"
      :tag_too_wide(widest) =>
        "the tag is too wide: at most {widest.with_noun("bit", "bits")} will fit"
    }
  }
}

pub type Shape {
  pub readonly data_bits: DataBits,
  pub readonly check_bits: CheckBits,
  pub readonly tag_bits: TagBits,
}
  claim is_possible(@data_bits, @check_bits, @tag_bits)

pub fn Shape.new(data_bits: Int, check_bits: Int, tag_bits: Int) -> Shape fails Refusal {
  claim succeeds == is_possible(data_bits, check_bits, tag_bits)
  claim if fails refusal { refusal.is_true_of(data_bits, check_bits, tag_bits) }
  claim if succeeds {
    result.data_bits == data_bits
      and result.check_bits == check_bits
      and result.tag_bits == tag_bits
  }

  widest = widest_tag(data_bits, check_bits)
  if tag_bits < 0 { fail :negative_tag_bits }
  if tag_bits > widest { fail :tag_too_wide(widest) }
  Shape { data_bits, check_bits, tag_bits }
}

// Returns the most tag bits that a word with these widths can hide.
pub fn widest_tag(data_bits: Int, check_bits: Int) -> TagBits fails Refusal {
  claim succeeds == is_possible(data_bits, check_bits, 0)
  claim if fails refusal { refusal.is_true_of(data_bits, check_bits, 0) }
  claim if succeeds {
    is_possible(data_bits, check_bits, result)
      and not is_possible(data_bits, check_bits, result + 1)
  }

  if not (1 <= data_bits <= max_data_bits) { fail :data_bits_out_of_range }
  if not (1 <= check_bits <= max_check_bits) { fail :check_bits_out_of_range }
  spare_syndromes = (1 << check_bits) - data_bits - check_bits
  if spare_syndromes < 1 { fail :too_few_check_bits }
  u64(spare_syndromes).bit_width() - 1
}

// Whether the widths are in range, with a syndrome for each stored bit and each difference of tags.
pub spec fn is_possible(data_bits: Int, check_bits: Int, tag_bits: Int) -> Bool {
  1 <= data_bits <= 64
    and 1 <= check_bits <= 16
    and 0 <= tag_bits <= check_bits
    and data_bits + check_bits + (1 << tag_bits) <= 1 << check_bits
}

// Whether a refusal names something that's really wrong with these widths.
pub spec fn Refusal.is_true_of(self, data_bits: Int, check_bits: Int, tag_bits: Int) -> Bool {
  match self {
    :data_bits_out_of_range => not (1 <= data_bits <= 64)
    :check_bits_out_of_range => not (1 <= check_bits <= 16)
    :negative_tag_bits => tag_bits < 0
    :too_few_check_bits =>
      1 <= data_bits <= 64 and 1 <= check_bits <= 16 and not is_possible(data_bits, check_bits, 0)
    :tag_too_wide(widest) => tag_bits > widest
      and is_possible(data_bits, check_bits, widest)
      and not is_possible(data_bits, check_bits, widest + 1)
  }
}
