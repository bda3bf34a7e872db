// Why a masked store needn't merge anything when its mask is full.

part of memory

// No data bit is outside a full mask, so the data is its own merge with whatever was there before.
proof fn a_full_mask_keeps_nothing(code: Code, data: u64, mask: u64) {
  require data <= code.max_data
  claim every before: u64 {
    if mask == code.max_data and before <= mask { is_merge_of(data, before, data, mask) }
  }
}
