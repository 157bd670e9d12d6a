// These tests drive the real C simulator.
import sim
import tasks
import ./actions { Action }
import ./faulty_chips { Leaky, OwnPower, Unerased, Unwritten, Worn }

fn Device.left(self) -> (Int, Int) { (@counters.tries_left(:a), @counters.tries_left(:b)) }

// Changes a block behind the device's back.
fn Device.damage(edit self, block: Block, reading: Reading) {
  var blocks = [
    @chip.read(Slot.a.block, 0),
    @chip.read(Slot.b.block, 0),
    @chip.read(switch_block, 0),
  ]
  blocks[block] = reading
  @chip = Chip.holding(blocks)
}

test "each attempt costs one try, with no erase, until the slot is used up" {
  tries = each(1, 3, 32)
  var device = Device(Counters.erased(tries))
  for spent in 1..=tries {
    device.attempt(:b, :steady)
    expect device.left() == (tries, tries - spent)
  }

  expect device.attempt(:b, :steady) fails Stop.used_up(:b)
  expect Flash.program.calls.size == tries and Flash.erase never called
}

test "an attempt is spent once its write has begun" {
  (power, left) = each<(Power, Int)>((:cut_before, 3), (:cut_halfway, 2), (:cut_after, 2))
  var device = Device(Counters.erased(3))
  expect device.attempt(:a, power) fails Stop.power_lost
  expect device.left() == (left, 3)

  device.attempt(:a, :steady)
  expect device.left() == (left - 1, 3)
}

test "a device whose every write is torn still gives up on both slots" {
  var device = Device(Counters.erased(3))
  for _ in 0..6 { expect device.boot(:cut_halfway) fails Stop.power_lost }
  expect device.boot(:steady) fails Stop.nothing_to_boot
}

test "a reset gives back one slot's tries, or some of them if it's torn" {
  var device = Device(Counters.erased(4))
  for slot in [Slot.a, :a, :a, :a, :b] { expect device.boot(:steady) == slot }

  expect device.reset(:a, :cut_before) fails Stop.power_lost
  expect device.left() == (0, 3)
  expect device.reset(:a, :cut_halfway) fails Stop.power_lost
  expect device.left() == (2, 3)
  expect device.reset(:a, :steady)
  expect device.left() == (4, 3)
}

test "a reset of a blank block makes no write, however it's cut" (saved: Counters, slot: Slot) {
  var blank = saved
  blank.record(slot.block, flash.erased)
  var device = Device(blank)
  before = device.counters
  expect not device.reset(slot, each(Power.all))
  expect device.counters == before and Flash.erase never called and Flash.program never called
}

test "a reset erases a block with any one bit cleared or weak, even since it was last read" {
  bit = u32(1) << each(0..flash.block_bits)
  var device = Device(Counters.erased(3))
  device.damage(Slot.b.block, Reading { set: ~bit, cleared: each(0, bit) })
  expect device.reset(:b, :steady)
  expect device.counters == Counters.erased(3)
}

test "whatever the chip held, resets in a row erase once at most" (saved: Counters, slot: Slot) {
  var device = Device(saved)
  for _ in 0..5 {
    _ = device.reset(slot, :steady)
    expect device.counters.tries_left(slot) == saved.tries
  }

  expect Flash.erase.calls.size == Int(saved.attempts(slot) > 0)
}

test "an activation erases its slot's block, even if that's blank" {
  slot = each(Slot.all)
  var device = Device(Counters.erased(3))
  expect Action.activate(slot).perform(edit device, :steady) == :tries_left(3)
  expect Flash.erase.calls.map(call => call.args.block) == [slot.block]
}

test "whatever the chip held, a slot boots exactly as often as it has tries" (saved: Counters) {
  var device = Device(saved)
  for slot in [saved.active(), saved.active().other()] {
    for _ in 0..saved.tries_left(slot) { expect device.boot(:steady) == slot }
    expect device.counters.active() == saved.active()
  }

  expect device.boot(:steady) fails Stop.nothing_to_boot
}

test "a retirement uses the slot up in one write, even if that's torn" {
  (power, bits) = each<(Power, Str)>(
    (:steady, "0000"),
    (:cut_before, "?111"),
    (:cut_halfway, "00??"),
    (:cut_after, "0000"),
  )
  var device = Device(Counters.erased(4))
  device.damage(Slot.a.block, Reading { set: 0xffff_fffe, cleared: 0 })
  device.retire(:a, power) catch Stop.power_lost {}
  expect device.counters.bits(:a) == bits and device.counters.bits(:b) == "1111"
  expect Flash.program.calls.size == 1 and Flash.erase never called
}

test "a switch counts once its write has begun, and the slot's erase always finishes" {
  power = each(Power.all)
  var device = Device(Counters.erased(3))
  for slot in Slot.all { device.attempt(slot, :steady) }

  device.activate(:b, power) catch Stop.power_lost {}
  expect device.left() == (2, 3)
  expect device.counters.active() == if power == :cut_before { :a } else { :b }
}

// A device that has made 32 switches, so that the next one has to make room.
fn with_switches_spent() -> Device {
  Device(Counters { ..Counters.erased(3), switches: Reading { set: 0, cleared: 0xffff_ffff } })
}

test "a cut in the erase that makes room leaves slot a active" {
  (power, room) = each<(Power, Int)>((:cut_before, 0), (:cut_halfway, 16), (:cut_after, 32))
  var device = with_switches_spent()
  device.attempt(:b, :steady)
  expect device.activate(:b, power) fails Stop.power_lost
  expect device.counters.active() == :a and device.left() == (3, 3)
  expect device.counters.reading(switch_block).set.count_ones() == room

  device.activate(:b, :steady)
  expect device.counters.active() == :b
}

test "however they're cut, there are 16 switches or more before each erase that makes room" {
  powers = [each(Power.steady, :cut_halfway, :cut_after), each(Power.all)]
  var device = Device(Counters.erased(1)), switches = 0, erases = 0
  for turn in 0..200 {
    slot = device.counters.active().other()
    device.activate(slot, powers[turn % 2]) catch Stop.power_lost {}
    erased = Flash.erase.calls.count(call => {
      call.args.block == switch_block and call.args.power != :cut_before
    })

    if erased > erases {
      expect switches >= 16
      (switches, erases) = (0, erased)
    }

    switches += Int(device.counters.active() == slot)
  }

  expect erases >= 3
}

test "a slot that its erase leaves short of tries isn't made active" {
  var device = Device(Counters.erased(3))
  with Flash = Worn { block: Slot.b.block, set: 0xffff_fffe } {
    expect device.activate(:b, each(Power.all)) fails Stop.erase_failed
  }

  expect device.counters.active() == :a
}

test "the active slot is refused too, once its erase has finished and left any bit spent" {
  bit = u32(1) << each(0, 31)
  (power, stop) = each<(Power, Stop)>(
    (:steady, :erase_failed),
    (:cut_before, :power_lost),
    (:cut_halfway, :power_lost),
    (:cut_after, :erase_failed),
  )
  var device = Device(Counters.erased(3))
  device.damage(Slot.a.block, Reading { set: ~bit, cleared: each(0, bit) })
  with Flash = Unerased {} { expect device.activate(:a, power) fails stop }
  expect device.counters.active() == :a and device.left() == (2, 3)
}

test "a switch that a second spent bit undoes is refused" {
  var device = Device(Counters.erased(3))
  with Flash = Leaky {} {
    expect device.activate(:b, :steady) fails Stop.switch_failed(:b)
  }

  expect device.counters.active() == :a
}

test "a worn switch block switches to the slot named, unless it has no bit left" {
  set = each<u32>(0, 0b1, 0b11)
  var device = with_switches_spent()
  with Flash = Worn { block: switch_block, set } {
    if set == 0 {
      expect device.activate(:b, :steady) fails Stop.erase_failed
    } else {
      device.activate(:b, :steady)
    }
  }

  expect device.counters.active() == if set == 0 { :a } else { :b }
}

// Otherwise the claims that assume `flash.lost_no_bit` would say nothing about this chip.
test "the simulator loses no bit, unless an erase is torn" (
  saved: Counters,
  writes: List<(Bool, Slot, Power)>,
) {
  var device = Device(saved)
  for (resets, slot, power) in writes {
    if not resets {
      device.attempt(slot, power) catch _ {}
    } else if power != :cut_halfway {
      _ = device.reset(slot, power) catch _ {}
    }
  }

  device.read_all()
  expect Flash.read.calls.all(call => call.result?.set == ~call.args.spent)
}

test "a bit that goes weak by itself is a spent attempt" {
  var device = Device(Counters.erased(3))
  device.damage(Slot.a.block, Reading { set: 0xffff_fffb, cleared: 0 })
  device.attempt(:a, :steady)
  expect device.left() == (1, 3)
}

// A device whose slot a had one try when it was last read. That bit has gone weak since.
fn with_last_try_lost() -> Device {
  var device = Device(Counters.erased(1))
  device.damage(Slot.a.block, Reading { set: 0xffff_fffe, cleared: 0 })
  device
}

test "a slot whose last bit has gone weak isn't picked, and has no tries" {
  var device = with_last_try_lost()
  expect Action.pick.perform(edit device, :steady) == :chosen(:b)

  device = with_last_try_lost()
  expect Action.tries(:a).perform(edit device, :steady) == :tries_left(0)

  device = with_last_try_lost()
  expect Action.status.perform(edit device, :steady).value() == "active=a next=b a=0 b=1"
}

test "a boot falls back to b if a's last bit has gone weak" {
  var device = with_last_try_lost()
  expect device.boot(:steady) == :b
  expect device.left() == (0, 0)
}

test "a slot isn't retired if the other's last bit has gone weak" {
  power = each(Power.all)
  var device = with_last_try_lost()
  expect device.retire(:b, power) fails Stop.only_slot_left(:b)

  device = with_last_try_lost()
  device.retire(:a, power)
  expect device.left() == (0, 1) and Flash.program never called
}

// Fails unless these steps panic, on a new device with three tries a slot.
fn expect_panic(steps: fn(edit Device)) {
  sim.allow_panics(1)
  expect tasks.isolated(() => {
    var device = Device(Counters.erased(3))
    steps(edit device)
  }) fails tasks.StopReport { reason: :panic, .. }
}

test "a chip that erases after its power was cut stops the device" {
  expect_panic((edit device) => {
    device.attempt(:a, :steady) catch _ {}
    with Flash = OwnPower { power: :cut_after } {
      _ = device.reset(:a, :cut_before) catch _ {}
    }
  })
}

test "a chip that forgets a cleared or torn bit stops the device" {
  power = each(Power.steady, :cut_halfway)
  expect_panic((edit device) => {
    device.attempt(:a, power) catch Stop.power_lost {}
    device.damage(Slot.a.block, flash.erased)
    device.attempt(:a, :steady) catch _ {}
  })
}

test "a chip that leaves a torn bit set stops the device" {
  power = each(Power.cut_halfway, :cut_after)
  expect_panic((edit device) => {
    with Flash = Unwritten {} {
      _ = device.boot(power) catch _ { Slot.a }
    }
  })
}

test "a chip that ignores a power cut, or makes one up, stops the device" {
  (scripted, actual) = each<(Power, Power)>((:cut_halfway, :steady), (:steady, :cut_halfway))
  resets = each(false, true)
  expect_panic((edit device) => {
    device.attempt(:a, :steady) catch _ {}  // So a reset has something to erase.
    with Flash = OwnPower { power: actual } {
      if resets {
        _ = device.reset(:a, scripted) catch _ {}
      } else {
        device.attempt(:a, scripted) catch _ {}
      }
    }
  })
}

test "a chip that reports a write without making it stops the device" {
  Flash.program.answer_next(())
  expect_panic((edit device) => {
    device.attempt(:a, :steady) catch _ {}
  })
}
