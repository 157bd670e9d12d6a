// What a command can ask of the device, and the answers that it prints.
part action_terms

import ./counter { Count, Tries }
import ./device {
  Device, Stop, active_after, is_all_fresh, is_fresh, may_switch_to, only_falls_by_erase,
}
import ./flash { Block, Flash, Power }
import ./slots { Counters, Slot, switch_block }

pub type Action =
  | attempt(Slot)
  | tries(Slot)
  | pick
  | boot
  | reset(Slot)
  | activate(Slot)
  | retire(Slot)
  | status

pub type Answer =
  | tries_left(Count)
  | nothing_to_erase(Count)  // the tries left, from a reset that skipped its erase
  | chosen(Slot)
  | status(Status)

// `next` is the slot that would be picked, and `a` and `b` are the tries left.
pub data Status { active: Slot, next: Slot?, a: Count, b: Count }

pub fn Action.writes(self) -> Bool {
  match self {
    :attempt(_) | :boot | :reset(_) | :activate(_) | :retire(_) => true
    :tries(_) | :pick | :status => false
  }
}

// The claims are the rules that every action keeps: first its answer, then what it does to the
// counts, and then what it may ask of the chip. action_terms.stet defines the terms that they use.
pub fn Action.perform(self, edit device: Device, power: Power) -> Answer {
  spec was = old device.counters

  // A bit can go weak between actions, so each one reads the blocks that its answer depends on.
  claim @has_read_its_blocks(device.counters)

  // The answer is the one that it owes. If the chip has lost a bit, it follows what the chip shows.
  claim if succeeds and flash.lost_no_bit() { result == @answer(was, device.counters) }
  claim if succeeds { @follows_chip(result, was, device.counters) }

  // With steady power, it only refuses for want of a try. The one exception is an activation on a
  // chip whose erase or switch doesn't work.
  claim if fails and (not @writes() or power == :steady) {
    @answer(device.counters, device.counters) is none
      or (self is :activate(slot) and (fails Stop.erase_failed or fails Stop.switch_failed(slot)))
  }

  claim if fails and (not @writes() or power == :steady) and flash.lost_no_bit() {
    @answer(was, device.counters) is none
  }

  // It has nothing to boot just when it can't pick a slot, and then it makes no write.
  claim (fails Stop.nothing_to_boot) == (self is :pick | :boot and Device.pick failed _)
  claim if fails Stop.nothing_to_boot { Flash.program never called }

  // A slot that's used up is never chosen, and never written to.
  claim if succeeds and result is :chosen(slot) { was.attempts(slot) < was.tries }
  claim if succeeds and self == :pick and result is :chosen(slot) {
    device.counters.tries_left(slot) > 0
  }

  claim before Flash.program(_, block, _, _) { block == switch_block or has_try(block, was.tries) }

  // An attempt or a boot costs a try once its write has begun, even if that's torn. If the switch
  // block has lost a bit, a boot's try may be the other slot's.
  claim if @spends(was) is some(slot) and power != :cut_before {
    device.counters.attempts(slot) > was.attempts(slot)
      or (self == :boot and device.counters.active() != was.active())
  }

  // Whichever bits are lost, a boot costs the device a try, and the slot that it chooses pays.
  claim if self == :boot and power != :cut_before and was.total_left() > 0 {
    device.counters.total_left() < was.total_left()
  }

  claim if self == :boot and power != :cut_before { picked_slot_has_paid(device.counters) }
  claim if self == :boot and succeeds and result is :chosen(slot) {
    device.counters.tries_left(slot) < was.tries_left(slot)
  }

  // If no bit is lost, that's its whole cost, and nothing else costs a try but a retirement.
  claim if flash.lost_no_bit() { @has_exact_cost(power, was, device.counters) }

  // The number of tries that a slot gets never changes.
  claim device.counters.tries == was.tries

  // Tries only come back through an erase of their slot, and one that finishes gives them all back.
  claim only_falls_by_erase(was, device.counters)
  claim if self is :reset(slot) | :activate(slot)
      and @erase_power(was.active(), power) is :steady | :cut_after
      and flash.lost_no_bit() {
    device.counters.tries_left(slot) == was.tries
  }

  // Only its own reset or activation lowers a slot's count. That follows from the rules on erases,
  // but without it the proof of `script.replay` is only found by a long search.
  claim every slot: Slot {
    (self == :reset(slot) and power != :cut_before)
      or self == :activate(slot)
      or device.counters.attempts(slot) >= was.attempts(slot)
  }

  // Only an activation changes the active slot, and it only succeeds with its slot ready to boot.
  claim if flash.lost_no_bit() { device.counters.active() == @leaves_active(was, power) }
  claim if succeeds and self is :activate(slot) { device.counters.is_activated(slot) }

  // A retirement never takes away the device's last try.
  claim if self is :retire(slot) and Flash.program called {
    device.counters.tries_left(slot.other()) > 0
  }

  // Work on one slot leaves the other's bits alone.
  claim @spares_other_slot(was, device.counters)

  // No write asks the chip to turn a zero, or a weak bit, back into a one.
  claim before Flash.program(_, block, word, _) {
    last Flash.read(block: block) returned reading and (word & ~reading.set) == 0
  }

  // It makes one write at most, to its own block, and that spends no more bits than it should.
  claim Flash.program.calls.size <= 1
  claim before Flash.program(_, block, _, _) { @may_write(block) }
  claim before Flash.program(_, block, word, _) { @spends_right_bits(block, word, was.tries) }

  // It only erases a block that it may, and never twice. An activation always erases its slot.
  claim before Flash.erase(_, block, _) { @may_erase(block) }
  claim before Flash.erase(_, block, _) { Flash.erase(block: block) never called }
  claim if self is :activate(slot) { Flash.erase(block: slot.block) called }

  // A reset erases just when a try is spent. If it skips that, it changes no bit, however it's cut.
  claim if self is :reset(slot) and flash.lost_no_bit() {
    Flash.erase.calls.size == Int(was.attempts(slot) > 0)
  }

  claim if self is :reset(slot) and Flash.erase never called {
    succeeds and device.counters.attempts(slot) == 0 and device.counters == was
  }

  // A cut falls just where it was asked to, and the action then fails unless it had nothing to do.
  claim before Flash.program(_, _, _, given) { given == power }
  claim before Flash.erase(_, block, given) { @is_erase_power(given, block, power) }
  claim if succeeds and @writes() and power != :steady {
    self is :reset(_) | :retire(_) and Flash.program never called and Flash.erase never called
  }

  match self {
    :attempt(slot) => {
      device.attempt(slot, power)
      :tries_left(device.counters.tries_left(slot))
    }
    :tries(slot) => :tries_left(device.tries_left(slot))
    :pick => :chosen(device.pick())
    :boot => :chosen(device.boot(power))
    :reset(slot) => {
      has_erased = device.reset(slot, power)
      left = device.counters.tries_left(slot)
      if has_erased { :tries_left(left) } else { :nothing_to_erase(left) }
    }
    :activate(slot) => {
      device.activate(slot, power)
      :tries_left(device.counters.tries_left(slot))
    }
    :retire(slot) => {
      device.retire(slot, power)
      :tries_left(device.counters.tries_left(slot))
    }
    :status => {
      device.read_all()
      counters = device.counters
      :status(Status {
        active: counters.active(),
        next: counters.pick(),
        a: counters.tries_left(:a),
        b: counters.tries_left(:b),
      })
    }
  }
}

pub fn Status.line(self) -> Text {
  "active={@active.name} next={@next?.name else "none"} a={@a} b={@b}"
}

// Just the number, the slot's name or the status, so that a shell script can use it.
pub fn Answer.value(self) -> Text {
  match self {
    :tries_left(count) | :nothing_to_erase(count) => "{count}"
    :chosen(slot) => "{slot.name}"
    :status(status) => status.line()
  }
}

pub fn Answer.description(self) -> Text {
  match self {
    :tries_left(count) => "{count.with_noun("try", "tries")} left"
    :nothing_to_erase(_) => "nothing to erase"
    :chosen(slot) => "slot {slot.name}"
    :status(status) => status.line()
  }
}
