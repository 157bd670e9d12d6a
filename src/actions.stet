// What a command can ask of the device, and the answers that it prints.
import ./counter { Count }
import ./device { Device, Stop }
import ./flash { Flash, Power }
import ./slots { Slot }

pub type Action = attempt(Slot) | tries(Slot) | pick | boot | reset(Slot)
pub type Answer = tries_left(Count) | chosen(Slot)

pub fn Action.writes(self) -> Bool {
  match self {
    :attempt(_) | :boot | :reset(_) => true
    :tries(_) | :pick => false
  }
}

pub fn Action.perform(self, edit device: Device, power: Power) -> Answer {
  // Only a slot's own reset can lower its count.
  claim every slot: Slot {
    self == :reset(slot) or device.counters.attempts(slot) >= (old device.counters).attempts(slot)
  }

  // No answer names a slot that was used up.
  claim if succeeds and result is :chosen(slot) {
    (old device.counters).attempts(slot) < device.counters.tries
  }

  // No boot is free.
  claim if self == :boot and succeeds {
    result is :chosen(slot)
      and device.counters.attempts(slot) > (old device.counters).attempts(slot)
  }

  // Nothing but a reset erases.
  claim if self is not :reset(_) { Flash.erase never called }

  match self {
    :attempt(slot) => {
      device.attempt(slot, power)
      :tries_left(device.counters.tries_left(slot))
    }
    :tries(slot) => :tries_left(device.counters.tries_left(slot))
    :pick => :chosen(device.counters.pick() else fail Stop.nothing_to_boot)
    :boot => :chosen(device.boot(power))
    :reset(slot) => {
      device.reset(slot, power)
      :tries_left(device.counters.tries_left(slot))
    }
  }
}

// Just the number or the slot's name, so that a shell script can use it.
pub fn Answer.value(self) -> Text {
  match self {
    :tries_left(count) => "{count}"
    :chosen(slot) => "{slot.name}"
  }
}

pub fn Answer.description(self) -> Text {
  match self {
    :tries_left(count) => "{count.with_noun("try", "tries")} left"
    :chosen(slot) => "slot {slot.name}"
  }
}
