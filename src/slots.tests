fn with_spent(a: u32, b: u32) -> Counters {
  Counters { tries: 2, blocks: [Reading { set: ~a, cleared: a }, Reading { set: ~b, cleared: b }] }
}

test "a boots until it's used up, then b, then nothing" {
  expect Counters.erased(2).pick() == :a
  expect with_spent(a: 0b01, b: 0b00).pick() == :a
  expect with_spent(a: 0b01, b: 0b11).pick() == :a
  expect with_spent(a: 0b11, b: 0b01).pick() == :b
  expect with_spent(a: 0b11, b: 0b11).pick() is none
}

test "a slot whose last try was torn is used up" {
  var counters = with_spent(a: 0b11, b: 0)
  counters.blocks[0].cleared = 0b01
  expect counters.pick() == :b
}
