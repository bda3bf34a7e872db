import system { FakeLog, FakeStdout }

test "the demo tells flips from stale handles" {
  var stdout = FakeStdout.new()
  code = with Console = edit stdout, Log = FakeLog.new() { main() }
  expect code == 0
  expect stdout.out.utf8_lossy() == """
    A plain read:      1234
    A free:            done
    A second free:     refused
    After the free:    stale handle (it has tag 0, and the word has tag 1)
    After its reuse:   stale handle (it has tag 0, and the word has tag 1)
    For its new owner: 5678
    After one flip:    5678, after repairing bit 3
    A free after that: set aside, since a bit has flipped
    After two flips:   damaged beyond repair
    An 8-bit tag:      the tag is too wide: at most 7 bits will fit

    {costs.report(64, 8)}

    """
}

// Returns a memory of one block, a handle whose block was freed, and the block's new owner.
fn reused_block() -> (Memory, Handle, Handle) {
  var memory = Memory.new(Code.new(64, 8, 4), 1)
  stale = memory.allocate(1234) else panic("a new memory has room")
  expect memory.free(stale) == "done"
  owner = memory.allocate(5678) else panic("a block was just freed")
  (memory, stale, owner)
}

// With bit 7 flipped, the stale handle's tag looks like a flip of bit 59.
test "a stale handle can't take a damaged block from its owner" {
  (start, stale, owner) = reused_block()
  var memory = start
  memory.strike(owner.address, 7)
  _ = each(memory.load(stale), memory.free(stale))
  expect memory.load(owner) == "5678, after repairing bit 7"
}

test "with one flip at most, no stale handle changes the memory" {
  // The block goes through every tag, and is then either in use or free.
  var memory = Memory.new(Code.new(64, 8, 4), 1), stale_handles = List<Handle>()
  for _ in 0..each(1..16) {
    handle = memory.allocate(1234) else panic("the block is free")
    expect memory.free(handle) == "done"
    stale_handles.push(handle)
  }

  if each(false, true) { _ = memory.allocate(5678) }
  for bit in -1..72 {
    var damaged = copy memory
    if bit >= 0 { damaged.strike(0, bit) }
    (words, free_blocks) = (copy damaged.words, copy damaged.free_blocks)
    for handle in stale_handles {
      _ = damaged.load(handle)
      expect damaged.words == words and damaged.free_blocks == free_blocks
      expect damaged.free(handle) != "done"
      expect damaged.words == words and damaged.free_blocks == free_blocks
    }
  }
}
