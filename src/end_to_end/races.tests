// Two commands that run at once on the same file.
import sim
import server/scenarios { check_concurrent, read_file, remove_file, run_command, write_file }
import ./machine { printed, with_chip }

// Fails unless two commands on one file act as if one ran after the other, wherever the first is
// paused for the second.
fn check_race(first: Str, second: Str) {
  (file, _) = first.cut(' ')
  was = read_file(file)
  first_then_second = (run_command(first), run_command(second), read_file(file))
  restore(file, was)
  earlier = run_command(second)
  second_then_first = (run_command(first), earlier, read_file(file))

  // A pause of nine seconds is waited out.
  for operation in 1..Int.max_value() {
    restore(file, was)
    (paused, during) =
      sim.pause_at_file_operation(operation, 9s, () => run_command(first), _ => run_command(second))
    other = during else break
    expect [first_then_second, second_then_first].has((paused, other, read_file(file)))
  }

  // This pauses for longer, so either command may give up, and is then run again. One whose time
  // runs out just as it renames the file can't tell whether that was done.
  restore(file, was)
  check_concurrent(first, second, busy: ["it's busy", "the chip may have changed"])
}

fn restore(file: Str, was: Text?) {
  if was is some(contents) { write_file(file, contents) } else { remove_file(file) }
}

test "two commands at once act as if one ran after the other" with scenarios {
  set_time_limit(120s)
  commands = ["chip attempt a", "chip boot", "chip reset a", "chip pick"]
  (first, second) = (each(commands), each(commands))
  with_chip(() => {
    expect run_command("chip attempt a") == printed("1")  // So they race for a's last try.
    check_race(first, second)
  })
}

test "a replay beside another command loses no attempt" with scenarios {
  set_time_limit(120s)
  replay = "chip replay script"
  other = each("chip boot", "chip reset a", replay)
  with_chip(() => {
    write_file("script", "boot cut halfway\nboot\n")
    expect run_command("chip attempt a") == printed("1")
    if each(true, false) { check_race(replay, other) } else { check_race(other, replay) }
  })
}

test "a retirement beside another command never takes the last try" with scenarios {
  set_time_limit(120s)
  other = each("chip retire b", "chip retire a", "chip boot")
  with_chip(() => check_race("chip retire a", other))
}

test "an activation beside another command acts as if one ran after the other" with scenarios {
  set_time_limit(120s)
  other = each("chip activate a", "chip activate b", "chip retire b", "chip boot", "chip status")
  with_chip(() => check_race("chip activate b", other))
}

test "a reset of a blank block loses no attempt that's made beside it" with scenarios {
  set_time_limit(120s)
  other = each("chip boot", "chip attempt b", "chip reset a")
  with_chip(() => check_race("chip reset a", other))
}

test "of two inits at once, only one makes the chip" with scenarios {
  with_chip(() => check_race("new init --tries 1", "new init --tries 5"))
}
