fn with_spent(a: u32, b: u32) -> Counters {
  Counters { tries: 2, blocks: [Reading { set: ~a, cleared: a }, Reading { set: ~b, cleared: b }] }
}

test "a boots until it's used up, then b, then nothing" {
  expect Counters.erased(2).pick() == :a
  expect with_spent(a: 0b01, b: 0b00).pick() == :a
  expect with_spent(a: 0b01, b: 0b11).pick() == :a
  expect with_spent(a: 0b11, b: 0b01).pick() == :b
  expect with_spent(a: 0b11, b: 0b11).pick() is none
}

test "once b is active, it boots until it's used up, then a, then nothing" {
  switches = Reading { set: 0xffff_fffe, cleared: 1 }
  expect Counters { ..with_spent(a: 0b00, b: 0b01), switches }.pick() == :b
  expect Counters { ..with_spent(a: 0b01, b: 0b11), switches }.pick() == :a
  expect Counters { ..with_spent(a: 0b11, b: 0b11), switches }.pick() is none
}

test "each spent bit of the switch block changes the active slot, even a weak one" {
  (set, cleared, active) = each<(u32, u32, Slot)>(
    (0xffff_ffff, 0, :a),
    (0xffff_fffe, 1, :b),
    (0xffff_fffe, 0, :b),
    (0xffff_fffc, 1, :a),
    (0x8000_0000, 0x7fff_ffff, :b),
    (0, 0xffff_ffff, :a),
  )
  expect Counters { ..Counters.erased(2), switches: Reading { set, cleared } }.active() == active
}

test "a slot whose last try was torn is used up" {
  var counters = Counters.erased(2)
  counters.record(Slot.a.block, Reading { set: ~0b11, cleared: 0b01 })
  expect counters.pick() == :b
}

test "the picture has a bit for each try, and hides no spent bit" {
  var counters = Counters.erased(2)
  counters.record(Slot.b.block, Reading { set: ~0b1001, cleared: 0b0001 })
  expect counters.bits(:a) == "11" and counters.bits(:b) == "011?"
  expect with_spent(a: 0x8000_0000, b: 0).bits(:a) == "1".repeat(31) + "0"
}
