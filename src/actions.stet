// What a command can ask of the device, and the answers that it prints.
import ./counter { Count }
import ./device {
  Device, Stop, active_after, is_all_fresh, is_fresh, may_switch_to, only_falls_by_erase,
}
import ./flash { Flash, Power }
import ./slots { Counters, Slot, switch_block }

pub type Action =
  | attempt(Slot)
  | tries(Slot)
  | pick
  | boot
  | reset(Slot)
  | activate(Slot)
  | retire(Slot)
  | status

pub type Answer =
  | tries_left(Count)
  | nothing_to_erase(Count)  // the tries left, from a reset that skipped its erase
  | chosen(Slot)
  | status(Status)

// `next` is the slot that would be picked, and `a` and `b` are the tries left.
pub data Status { active: Slot, next: Slot?, a: Count, b: Count }

pub fn Action.writes(self) -> Bool {
  match self {
    :attempt(_) | :boot | :reset(_) | :activate(_) | :retire(_) => true
    :tries(_) | :pick | :status => false
  }
}

// The slot on which this action should record an attempt. It's none if there's no try to spend.
pub spec fn Action.spends(self, counters: Counters) -> Slot? {
  match self {
    :attempt(slot) => if counters.tries_left(slot) > 0 { slot } else { none }
    :boot => counters.pick()
    :tries(_) | :pick | :reset(_) | :activate(_) | :retire(_) | :status => none
  }
}

// The tries that this action should cost a slot, once its write has begun.
pub spec fn Action.cost(self, counters: Counters, slot: Slot) -> Int {
  if self == :retire(slot) and counters.tries_left(slot.other()) > 0 {
    counters.tries_left(slot)
  } else {
    Int(@spends(counters) == slot)
  }
}

pub spec fn Action.resets(self, slot: Slot) -> Bool {
  self == :reset(slot) or self == :activate(slot)
}

// The power that the erase of a slot should get. It isn't cut if a switch is to follow.
spec fn Action.erase_power(self, active: Slot, power: Power) -> Power {
  if self == :activate(active.other()) { :steady } else { power }
}

// The answer that this action owes, given the counters before and after. None is a refusal.
pub spec fn Action.answer(self, before: Counters, after: Counters) -> Answer? {
  match self {
    :attempt(slot) => if before.tries_left(slot) > 0 {
      :tries_left(after.tries_left(slot))
    } else {
      none
    }
    :tries(slot) | :activate(slot) => :tries_left(after.tries_left(slot))
    :reset(slot) => if before.attempts(slot) == 0 {
      :nothing_to_erase(after.tries_left(slot))
    } else {
      :tries_left(after.tries_left(slot))
    }
    :pick | :boot => if before.pick() is some(slot) { :chosen(slot) } else { none }
    :retire(slot) => if before.tries_left(slot) > 0 and before.tries_left(slot.other()) == 0 {
      none
    } else {
      :tries_left(0)
    }
    :status => :status(Status {
      active: after.active(),
      next: after.pick(),
      a: after.tries_left(:a),
      b: after.tries_left(:b),
    })
  }
}

pub fn Action.perform(self, edit device: Device, power: Power) -> Answer {
  claim device.counters.tries == old device.counters.tries

  // The answer is the one that it owes. A choice follows the chip, which may have lost a bit.
  claim if succeeds
      and (self is not :pick | :boot | :reset(_) | :retire(_) or flash.lost_no_bit()) {
    result == @answer(old device.counters, device.counters)
  }

  claim if succeeds and self is :pick | :boot {
    last Device.pick returned slot and result == :chosen(slot)
  }

  claim if succeeds and self is :reset(slot) {
    left = device.counters.tries_left(slot)
    if Flash.erase called { result == :tries_left(left) } else { result == :nothing_to_erase(left) }
  }

  claim if succeeds and self is :retire(slot) {
    result == :tries_left(0) and device.counters.tries_left(slot) == 0
  }

  claim if succeeds and self is :activate(slot) { device.counters.is_activated(slot) }

  // A bit can go weak between actions, so each one reads the blocks that its answer depends on.
  claim match self {
    :attempt(slot) | :tries(slot) | :reset(slot) => is_fresh(device.counters, slot.block)
    :activate(slot) =>
      is_fresh(device.counters, slot.block) and is_fresh(device.counters, switch_block)
    :retire(_) => every slot: Slot { is_fresh(device.counters, slot.block) }
    :pick | :boot | :status => is_all_fresh(device.counters)
  }

  // A slot that the chip shows as used up is never picked, and never written to.
  claim if self == :pick and succeeds {
    result is :chosen(slot) and device.counters.tries_left(slot) > 0
  }

  claim before Flash.program(_, written, _, _) {
    written == switch_block
      or (last Flash.read(block: written) returned reading
        and counter.attempts(reading) < (old device.counters).tries)
  }

  // With steady power, it only refuses for want of a try, even if the chip has lost a bit. The one
  // exception is an activation on a chip whose erase or switch doesn't work.
  claim if fails and (not @writes() or power == :steady) {
    @answer(device.counters, device.counters) is none
      or (self is :activate(slot) and (fails Stop.erase_failed or fails Stop.switch_failed(slot)))
  }

  claim if fails and (not @writes() or power == :steady) and flash.lost_no_bit() {
    @answer(old device.counters, device.counters) is none
  }

  claim (fails Stop.nothing_to_boot) == (self is :pick | :boot and Device.pick failed _)

  // A try is spent once its write has begun, even if that's torn, and a write that's cut never
  // succeeds. If the switch block has lost a bit, a boot's try may be the other slot's.
  claim if @spends(old device.counters) is some(slot) and power != :cut_before {
    device.counters.attempts(slot) > (old device.counters).attempts(slot)
      or (self == :boot and device.counters.active() != (old device.counters).active())
  }

  claim if self == :boot and power != :cut_before and (old device.counters).total_left() > 0 {
    device.counters.total_left() < (old device.counters).total_left()
  }

  claim if self == :boot and power != :cut_before {
    every Device.pick(found) returned slot {
      device.counters.attempts(slot) > found.counters.attempts(slot)
    }
  }

  claim if succeeds and @writes() {
    power == :steady
      or (self is :reset(_) | :retire(_)
        and Flash.program never called
        and Flash.erase never called)
  }

  // Nothing else costs a try but a retirement, and a reset gives them all back.
  claim if flash.lost_no_bit() {
    every slot: Slot {
      cost = if power == :cut_before { 0 } else { @cost(old device.counters, slot) }
      (@resets(slot) and @erase_power((old device.counters).active(), power) != :cut_before)
        or device.counters.attempts(slot) == (old device.counters).attempts(slot) + cost
    }
  }

  claim if self is :reset(slot) | :activate(slot)
      and @erase_power((old device.counters).active(), power) is :steady | :cut_after
      and flash.lost_no_bit() {
    device.counters.tries_left(slot) == device.counters.tries
  }

  // Only an activation changes the active slot.
  claim if flash.lost_no_bit() {
    device.counters.active()
      == if self is :activate(slot) {
        active_after(old device.counters, slot, power)
      } else {
        (old device.counters).active()
      }
  }

  // A retirement never takes away the device's last try.
  claim if self is :retire(slot) and Flash.program called {
    device.counters.tries_left(slot.other()) > 0
  }

  // It makes at most one write, to the slot that was named or picked, or for a switch. That clears
  // one set bit, or for a retirement, one for each try left.
  claim Flash.program.calls.size <= 1
  claim before Flash.program(_, written, word, _) {
    last Flash.read(block: written) returned reading
      and reading.set.count_ones() - word.count_ones()
        == if self is :retire(_) {
          (old device.counters).tries - counter.attempts(reading)
        } else {
          1
        }
  }

  claim before Flash.program(_, written, _, _) {
    (self is :attempt(named) | :retire(named) and written == named.block)
      or (self == :boot and last Device.pick returned picked and written == picked.block)
      or (self is :activate(slot) and written == switch_block and may_switch_to(slot))
  }

  // Work on one slot leaves the other's bits alone.
  claim if self is :attempt(slot) | :tries(slot) | :reset(slot) {
    device.counters.only_differs_in_block(slot.block, old device.counters)
  }

  claim if self is :activate(slot) {
    device.counters.reading(slot.other().block) == (old device.counters).reading(slot.other().block)
  }

  claim every Device.pick(found) returned slot {
    device.counters.only_differs_in_block(slot.block, found.counters)
  }

  // An action that doesn't say that it writes, or that finds no slot to boot, only reads the chip.
  claim if not @writes() or fails Stop.nothing_to_boot { Flash.program never called }

  // No write asks the chip to turn a zero, or a weak bit, back into a one.
  claim before Flash.program(_, written, word, _) {
    last Flash.read(block: written) returned reading and (word & ~reading.set) == 0
  }

  // Each write is cut just where it was asked to be.
  claim before Flash.program(_, _, _, given) { given == power }
  claim before Flash.erase(_, block, given) {
    if self is :activate(slot) and block == slot.block {
      last Flash.read(block: switch_block) returned switches
        and given == @erase_power(slots.active_slot(switches), power)
    } else {
      given == power
    }
  }

  // Only a slot's own reset or activation can lower its count, and only once its erase has begun.
  claim every slot: Slot {
    (self == :reset(slot) and power != :cut_before)
      or self == :activate(slot)
      or device.counters.attempts(slot) >= (old device.counters).attempts(slot)
  }

  claim only_falls_by_erase(old device.counters, device.counters)

  // No answer names a slot that was used up.
  claim if succeeds and result is :chosen(slot) {
    (old device.counters).attempts(slot) < device.counters.tries
  }

  // No attempt or boot is free.
  claim if self is :attempt(slot) and succeeds {
    device.counters.tries_left(slot) < (old device.counters).tries_left(slot)
  }

  claim if self == :boot and succeeds {
    result is :chosen(slot)
      and device.counters.tries_left(slot) < (old device.counters).tries_left(slot)
  }

  // Nothing but a reset or an activation erases. It erases its own slot's block, and the switch
  // block only to make room for a switch, once all its bits are spent.
  claim if self is not :reset(_) | :activate(_) { Flash.erase never called }
  claim before Flash.erase(_, block, _) {
    (self is :reset(slot) | :activate(slot) and block == slot.block)
      or (self is :activate(slot)
        and block == switch_block
        and may_switch_to(slot)
        and last Flash.read(block: switch_block) returned switches
        and switches.set == 0)
  }

  // No block is erased twice.
  claim before Flash.erase(_, block, _) { Flash.erase(block: block) never called }

  // A reset never wears a block that reads as blank, but an activation always erases.
  claim before Flash.erase(_, block, _) {
    if self is :reset(_) {
      last Flash.read(block: block) returned reading and counter.attempts(reading) > 0
    }
  }

  claim if self is :reset(slot) and flash.lost_no_bit() {
    Flash.erase.calls.size == Int((old device.counters).attempts(slot) > 0)
  }

  claim if self is :activate(slot) { Flash.erase(block: slot.block) called }

  // A reset only skips its erase if no try is spent, and then it changes no bit, however it's cut.
  claim if self is :reset(slot) and Flash.erase never called {
    succeeds and device.counters.attempts(slot) == 0 and device.counters == old device.counters
  }

  match self {
    :attempt(slot) => {
      device.attempt(slot, power)
      :tries_left(device.counters.tries_left(slot))
    }
    :tries(slot) => :tries_left(device.tries_left(slot))
    :pick => :chosen(device.pick())
    :boot => :chosen(device.boot(power))
    :reset(slot) => {
      has_erased = device.reset(slot, power)
      left = device.counters.tries_left(slot)
      if has_erased { :tries_left(left) } else { :nothing_to_erase(left) }
    }
    :activate(slot) => {
      device.activate(slot, power)
      :tries_left(device.counters.tries_left(slot))
    }
    :retire(slot) => {
      device.retire(slot, power)
      :tries_left(device.counters.tries_left(slot))
    }
    :status => {
      device.read_all()
      counters = device.counters
      :status(Status {
        active: counters.active(),
        next: counters.pick(),
        a: counters.tries_left(:a),
        b: counters.tries_left(:b),
      })
    }
  }
}

pub fn Status.line(self) -> Text {
  "active={@active.name} next={@next?.name else "none"} a={@a} b={@b}"
}

// Just the number, the slot's name or the status, so that a shell script can use it.
pub fn Answer.value(self) -> Text {
  match self {
    :tries_left(count) | :nothing_to_erase(count) => "{count}"
    :chosen(slot) => "{slot.name}"
    :status(status) => status.line()
  }
}

pub fn Answer.description(self) -> Text {
  match self {
    :tries_left(count) => "{count.with_noun("try", "tries")} left"
    :nothing_to_erase(_) => "nothing to erase"
    :chosen(slot) => "slot {slot.name}"
    :status(status) => status.line()
  }
}
