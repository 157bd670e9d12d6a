// bootcount CHIP COMMAND
import cli
import file_changes
import io
import ./actions { Action }
import ./chip_file
import ./counter { Tries }
import ./device { Device, Stop, may_switch_to, only_falls_by_erase }
import ./flash { Flash }
import ./script
import ./slots { Counters, Slot, switch_block }

// No save changes the number of tries, or lowers a slot's count unless its block was erased.
claim before file_changes.Snapshot.replace_if_unchanged(seen, _, contents, _) {
  last chip_file.decode(saved) returned was
    and seen.bytes == saved
    and last chip_file.encode(now) returned text
    and contents == text.bytes
    and now.tries == was.tries
    and only_falls_by_erase(was, now)
}

// A command saves at most once, so a retry can't spend a second try.
claim before file_changes.Snapshot.replace_if_unchanged(_, _, _, _) {
  file_changes.Snapshot.replace_if_unchanged never returned _
}

// There's no other way to change a file that exists.
claim never uses files except [files.read, io.save_new, file_changes.Snapshot.replace_if_unchanged]

// Nothing but an action writes or erases the chip, so the rules of `Action.perform` cover them all.
claim never uses Flash.program except [Action.perform]
claim never uses Flash.erase except [Action.perform]

// Apart from a replay, a command only performs the action that it names. It does so once, and again
// only after a save that was dropped because another command had changed the file.
claim before Action.perform(action, _, power) {
  last cli.read<Options> returned options
    and (options.command is :replay(_)
      or (options.command.action() == action and power == :steady and is_first_or_retry()))
}

// Counts the boot attempts of firmware slots a and b in a simulated NOR flash chip.
data Options {
  chip: cli.File,  // the file that holds the chip
  command: Command,
}

type Command =
  | init(Init)  // make a new, erased chip
  | attempt(slot: Slot)  // record an attempt, and print the slot's tries left
  | tries(slot: Slot)  // print a slot's tries left
  | pick  // print the slot to boot
  | boot  // pick a slot, record its attempt, and print it
  | reset(slot: Slot)  // erase a slot's block unless it's blank, and print its tries left
  | activate(slot: Slot)  // erase a slot's block, make it active, and print its tries left
  | retire(slot: Slot)  // use a slot up before its image is written, and print 0
  | status  // print the active slot, the slot to boot, and each one's tries left
  | replay(script: cli.FileOrDash)  // run a script of those actions, with power cuts

data Init {
  tries: Tries = 3,  // the attempts that each slot gets
}

Options is cli.Cli { chip as "CHIP", command as "COMMAND" }
Init is cli.Cli { tries as "--tries N" }

// The action that a command names, if it's a single one.
spec fn Command.action(self) -> Action? {
  match self {
    :attempt(slot) => :attempt(slot)
    :tries(slot) => :tries(slot)
    :pick => :pick
    :boot => :boot
    :reset(slot) => :reset(slot)
    :activate(slot) => :activate(slot)
    :retire(slot) => :retire(slot)
    :status => :status
    :init(_) | :replay(_) => none
  }
}

// Whether the command, or the script that it has parsed, asks for this action.
spec fn Command.asks_for(self, action: Action) -> Bool {
  @action() == action
    or (self is :replay(_) and last script.parse returned steps and script.has(steps, action))
}

spec fn Command.may_switch(self) -> Bool {
  any slot: Slot { @asks_for(:activate(slot)) and may_switch_to(slot) }
}

// Whether each action so far has been dropped, with its save, because the file had changed.
spec fn is_first_or_retry() -> Bool {
  Action.perform.calls.size <= file_changes.Snapshot.replace_if_unchanged.calls.size
    and file_changes.Snapshot.replace_if_unchanged never returned _
    and every file_changes.Snapshot.replace_if_unchanged failed error { error.reason == :changed }
}

// Returns what to print. Any change has been saved by then.
fn run(chip: Path, command: Command) -> Text {
  claim if succeeds and command.action() is some(action) {
    last perform(chip, action) returned output and output == result
  }

  claim (fails Stop(_))
    == (command.action() is some(action) and perform(chip, action) failed Stop(_))

  // Only init makes a file, and its chip has the tries that were asked for, with none spent
  // and slot a active.
  claim if succeeds and command is :init(_) { io.save_new returned _ }
  claim before io.save_new(path, contents, _) {
    path == chip and command is :init(init) and any made: Counters {
      chip_file.holds(contents, made)
        and made.tries == init.tries
        and made.active() == :a
        and every slot: Slot { made.attempts(slot) == 0 }
    }
  }

  // A slot's block is only erased if the command, or its script, resets or activates that slot.
  claim before Flash.erase(_, block, _) {
    every slot: Slot {
      if block == slot.block {
        command.asks_for(:reset(slot)) or command.asks_for(:activate(slot))
      }
    }
  }

  // The switch block is only written or erased if the command, or its script, activates the slot
  // that isn't active, and only once that slot has all its tries.
  claim before Flash.program(_, block, _, _) {
    if block == switch_block { command.may_switch() }
  }

  claim before Flash.erase(_, block, _) {
    if block == switch_block { command.may_switch() }
  }

  // A replay runs the parsed steps once on the chip that it read. It saves the chip that they
  // leave, and returns their report.
  claim before script.replay(_, replayed) {
    last script.parse returned steps
      and replayed == steps
      and script.replay.calls.size < file_changes.snapshot.calls.size
  }

  claim before script.replay(device, _) {
    last chip_file.decode returned was
      and any Device.new(saved) returned loaded {
        saved == was and device.counters == loaded.counters
      }
  }

  claim if succeeds and command is :replay(_) {
    any script.replay(device, _) returned report {
      report == result and last chip_file.encode(saved) returned _ and saved == device.counters
    }
  }

  // The chip that a replay saves has paid for its script's attempts and boots.
  claim if succeeds and command is :replay(_) {
    last script.parse returned steps and any was: Counters, now: Counters {
      chip_file.has_saved(chip, was, now)
        and script.attempts_are_paid(steps, was, now)
        and script.boots_are_paid(steps, was, now)
    }
  }

  match command {
    :init(init) => {
      chip_file.create(chip, Counters.erased(init.tries))
      ""
    }
    :attempt(slot) => perform(chip, :attempt(slot))
    :tries(slot) => perform(chip, :tries(slot))
    :pick => perform(chip, :pick)
    :boot => perform(chip, :boot)
    :reset(slot) => perform(chip, :reset(slot))
    :activate(slot) => perform(chip, :activate(slot))
    :retire(slot) => perform(chip, :retire(slot))
    :status => perform(chip, :status)
    :replay(file) => {
      // The whole script is parsed first, so one with a mistake changes nothing.
      steps = script.parse(io.reader_or_stdin(file.path()).read_all().utf8_lossy())
      chip_file.change(chip, (edit device) => script.replay(edit device, steps))
    }
  }
}

// Whether the action leaves the right slot active, and each slot just the tries that it should,
// when the power is steady.
spec fn leaves(action: Action, was: Counters, now: Counters) -> Bool {
  active = if action is :activate(named) { named } else { was.active() }
  now.active() == active and every slot: Slot {
    cost = action.cost(was, slot)
    now.tries_left(slot)
      == if action.resets(slot) { was.tries } else { was.tries_left(slot) - cost }
  }
}

spec fn is_answer(output: Str, action: Action, was: Counters, now: Counters) -> Bool {
  match action.answer(was, now) {
    some(:tries_left(count) | :nothing_to_erase(count)) => output == "{count}\n"
    some(:chosen(slot)) => output == "{slot.name}\n"
    some(:status(status)) => {
      next = status.next?.name else "none"
      output == "active={status.active.name} next={next} a={status.a} b={status.b}\n"
    }
    none => false
  }
}

fn perform(chip: Path, action: Action) -> Text {
  // No boot or attempt is reported until the file has been saved with fewer tries for its slot.
  claim if succeeds and action is :boot | :attempt(_) {
    any was: Counters, now: Counters {
      chip_file.has_saved(chip, was, now) and any slot: Slot {
        (action == :attempt(slot) or (action == :boot and result == "{slot.name}\n"))
          and now.tries_left(slot) < was.tries_left(slot)
      }
    }
  }

  // However worn the chip is, no update is reported unless its slot is saved as ready to boot.
  claim if succeeds and action is :activate(slot) {
    any was: Counters, now: Counters {
      chip_file.has_saved(chip, was, now) and now.is_activated(slot)
    }
  }

  // The answer and the saved counts are the right ones for what the file held.
  claim if succeeds and action.writes() and flash.lost_no_bit() {
    any was: Counters, now: Counters {
      chip_file.has_saved(chip, was, now)
        and leaves(action, was, now)
        and is_answer(result, action, was, now)
    }
  }

  claim if succeeds and not action.writes() and flash.lost_no_bit() {
    any was: Counters {
      chip_file.has_read(chip, was) and is_answer(result, action, was, was)
    }
  }

  // It only refuses for want of a try.
  claim if fails Stop and flash.lost_no_bit() {
    any was: Counters {
      chip_file.has_read(chip, was) and action.answer(was, was) is none
    }
  }

  answer = if action.writes() {
    // Even a retirement or a reset that writes nothing to the chip is saved. The save that did its
    // work may have failed to reach the disk, and a power loss would then undo it.
    chip_file.change(chip, (edit device) => action.perform(edit device, :steady))
  } else {
    var device = chip_file.open(chip)
    action.perform(edit device, :steady)
  }

  "{answer.value()}\n"
}

fn main() -> u8 {
  // Apart from help, all that it prints is the answer to the command that it was given.
  claim never uses Stdout except [io.write_stdout, cli.read, cli.report]
  claim before io.write_stdout(printed) {
    last cli.read<Options> returned options
      and last run(chip, command) returned output
      and chip == options.chip.path()
      and command == options.command
      and printed == output.bytes
  }

  // A valid command is run once, and only exits with 0 once its answer has been printed.
  claim run.calls.size == Int(cli.read<Options> returned _)
  claim io.write_stdout.calls.size == Int(run returned _)
  claim if result == 0 { run never failed and io.write_stdout never failed }
  claim (result == 1) == (run failed Stop(_))
  claim (result == 3) == (io.write_stdout failed _)

  options = cli.read<Options>("bootcount") catch e { return cli.report(e) }
  output = run(options.chip.path(), options.command) catch e {
    return match e {
      Stop(stop) => io.report(1, "bootcount: {stop}")
      io.Error(error) => io.report(2, "bootcount: {error}")
      chip_file.UncertainSave(save) =>
        io.report(2, "bootcount: {save.error}, and the chip may have changed")
      script.InvalidLine(error) =>
        io.report(2, "bootcount: line {error.line_number}: {error.problem.message}")
      chip_file.NotAChip(error) =>
        io.report(2, "bootcount: {options.chip} isn't a chip file: {error.reason}")
    }
  }

  io.write_stdout(output) catch e {
    return io.report(3, "bootcount: the command was carried out, but its output was lost: {e}")
  }

  0
}
