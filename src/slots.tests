fn with_spent(a: u32, b: u32) -> Counters {
  Counters { tries: 2, blocks: [Reading { set: ~a, cleared: a }, Reading { set: ~b, cleared: b }] }
}

test "a boots until it's used up, then b, then nothing" {
  expect Counters.erased(2).pick() == :a
  expect with_spent(a: 0b01, b: 0b00).pick() == :a
  expect with_spent(a: 0b01, b: 0b11).pick() == :a
  expect with_spent(a: 0b11, b: 0b01).pick() == :b
  expect with_spent(a: 0b11, b: 0b11).pick() is none
}

test "a slot whose last try was torn is used up" {
  var counters = with_spent(a: 0b11, b: 0)
  counters.blocks[0].cleared = 0b01
  expect counters.pick() == :b
}

test "the picture has a bit for each try, and hides no spent bit" {
  var counters = with_spent(a: 0, b: 0b1001)
  counters.blocks[1].cleared = 0b0001
  expect counters.bits(:a) == "11" and counters.bits(:b) == "011?"
  expect with_spent(a: 0x8000_0000, b: 0).bits(:a) == "1".repeat(31) + "0"
}
