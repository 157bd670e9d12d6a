// These tests call the real C simulator.
import sim
import tasks

const low_four_cleared = Reading { set: 0xffff_fff0, cleared: 0xf }

test "a chip holds the blocks that it was given" (blocks: [Reading; block_count]) {
  chip = Chip.holding(blocks)
  for block in 0..block_count { expect chip.read(block, 0) == blocks[block] }
}

test "a block keeps its cleared bits from call to call, until it's erased" {
  var chip = Chip.holding([erased, erased, erased])
  chip.program(0, 0xffff_fffc, :steady)
  chip.program(0, 0xffff_fff0, :steady)
  chip.program(1, 0x7fff_ffff, :steady)
  expect chip.read(0, 0xf) == low_four_cleared

  chip.erase(0, :steady)
  expect chip.read(0, 0) == erased
  expect chip.read(1, 0) == Reading { set: 0x7fff_ffff, cleared: 0x8000_0000 }
}

test "a write that would set a cleared or weak bit is refused, and changes nothing" {
  before = Reading { set: 0xffff_fffe, cleared: each<u32>(0, 1) }
  var chip = Chip.holding([before, erased, erased])
  expect chip.program(0, 0xffff_00ff, each(Power.all)) fails NeedsErase {}
  expect chip.read(0, 0) == before
}

test "a power cut leaves none, half or all of a write" {
  (power, left) = each<(Power, Reading)>(
    (:cut_before, erased),
    (:cut_halfway, Reading { set: 0xffff_fff0, cleared: 0b0011 }),
    (:cut_after, low_four_cleared),
  )
  var chip = Chip.holding([erased, erased, erased])
  expect chip.program(0, 0xffff_fff0, power) fails PowerLost {}
  expect chip.read(0, 0) == left
}

test "a power cut leaves none, half or all of an erase" {
  (power, left) = each<(Power, Reading)>(
    (:cut_before, low_four_cleared),
    (:cut_halfway, Reading { set: 0xffff_fff3, cleared: 0 }),
    (:cut_after, erased),
  )
  var chip = Chip.holding([low_four_cleared, erased, erased])
  expect chip.erase(0, power) fails PowerLost {}
  expect chip.read(0, 0) == left
}

test "a torn bit is weak until it's cleared again" {
  var chip = Chip.holding([erased, erased, erased])
  expect chip.program(0, 0xffff_fffe, :cut_halfway) fails PowerLost {}
  expect chip.read(0, 1) == Reading { set: 0xffff_fffe, cleared: 0 }

  chip.program(0, 0xffff_fffe, :steady)
  expect chip.read(0, 1) == Reading { set: 0xffff_fffe, cleared: 1 }
}

test "programming never sets a bit or touches another block" (
  blocks: [Reading; block_count],
  block: Block,
  word: u32,
  power: Power,
) {
  var chip = Chip.holding(blocks)
  before = blocks[block]
  chip.program(block, word & before.set, power) catch PowerLost {} {}
  after = chip.read(block, 0)
  expect (after.set & ~before.set) == 0 and (before.cleared & ~after.cleared) == 0
  for other in 0..block_count {
    expect other == block or chip.read(other, 0) == blocks[other]
  }
}

test "a write that has begun spends just the bits that it was asked to" (
  first: Reading,
  word: u32,
  power: Power,
) {
  var chip = Chip.holding([erased, first, erased])
  chip.program(1, word & first.set, power) catch PowerLost {} {}
  expect chip.read(1, 0).set == if power == :cut_before { first.set } else { word & first.set }
  expect chip.read(0, 0) == erased
}

test "an erase never spends a bit or touches another block" (
  blocks: [Reading; block_count],
  block: Block,
  power: Power,
) {
  var chip = Chip.holding(blocks)
  chip.erase(block, power) catch PowerLost {} {}
  expect (blocks[block].set & ~chip.read(block, 0).set) == 0
  for other in 0..block_count {
    expect other == block or chip.read(other, 0) == blocks[other]
  }
}

test "a read that shows a spent bit set again is rejected" {
  sim.allow_panics(1)
  chip = Chip.holding([low_four_cleared, erased, erased])
  expect chip.read(0, spent: 0x0f) == low_four_cleared
  expect tasks.isolated(() => chip.read(0, spent: 0x1f)) fails tasks.StopReport {
    reason: :panic,
    ..,
  }
}
