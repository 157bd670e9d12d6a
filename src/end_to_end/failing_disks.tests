// A command that's killed, loses power or meets a disk error.
import server/scenarios {
  CommandResult, check_all_or_nothing, main_host, read_file, run_command, set_disk_fault,
  write_file,
}
import ./machine { expect_busy_is_harmless, printed, refused, with_chip }

// More file calls than any command makes.
const most_calls = 60

// Runs a command with one of its file calls failing, or returns none if it makes too few.
fn run_with_failing_call(call: Int, arguments: Str) -> CommandResult? {
  main_host().edit_disk(disk => { disk.failing_calls = [call] })
  outcome = run_command(arguments)
  unused = main_host().edit_disk(disk => replace(edit disk.failing_calls, []))
  if unused.is_empty() { outcome } else { none }
}

fn warns(outcome: CommandResult) -> Bool { outcome.stderr.contains("the chip may have changed") }

test "whatever fails, the chip file is the old one or the new one" with scenarios {
  set_time_limit(120s)
  (spent, command) = each<(Str, Str)>(
    ("a", "attempt b"),
    ("a", "boot"),
    ("a", "reset a"),
    ("a", "replay script"),
    ("b", "activate b"),
    ("b", "retire b"),
  )
  with_chip(() => {
    write_file("script", "boot cut halfway\nboot\n")
    expect run_command("chip attempt {spent}") == printed("1")  // So an erase shows.
    check_all_or_nothing("chip {command}", reads: ["chip status"])
  })
}

test "a save that fails at its last sync says that the chip may have changed" with scenarios {
  (file, command, status) = each<(Str, Str, Str)>(
    ("chip", "activate b", "active=b next=b a=2 b=2"),
    ("new", "init", "active=a next=a a=3 b=3"),
  )
  with_chip(() => {
    set_disk_fault(:error_after(1))
    expect run_command("{file} {command}")
      == refused(2, "\"{file}\": the system reported an error, and the chip may have changed")
    set_disk_fault(:ok)
    expect run_command("{file} status") == printed(status)
  })
}

test "whichever file call fails, the file is as it was unless the command warns" with scenarios {
  set_time_limit(120s)
  command = each("chip boot", "chip activate b", "chip replay script", "new init")
  call = each(0..=most_calls)
  with_chip(() => {
    write_file("script", "boot cut halfway\n")
    (file, _) = command.cut(' ')
    was = read_file(file)
    outcome = run_with_failing_call(call, command) else return
    expect call < most_calls  // So no call was left out.
    if outcome.exit_code == 0 { return }

    expect outcome.exit_code == 2 and outcome.stdout == ""
    expect_busy_is_harmless(outcome, was, read_file(file))
    expect warns(outcome) or read_file(file) == was
    scenarios.power_loss()
    expect warns(outcome) or read_file(file) == was
  })
}

test "a command that has nothing to save never warns, whichever file call fails" with scenarios {
  command = each(
    "chip init",
    "chip attempt c",
    "chip replay mistaken",
    "chip replay missing",
    "chip status",
    "missing boot",
    "damaged boot",
  )
  with_chip(() => {
    write_file("mistaken", "boot\nboot sideways\n")
    write_file("damaged", "boot\n")
    expect not warns(run_command(command))
    for call in 0..Int.max_value() {
      expect not warns(run_with_failing_call(call, command) else break)
    }
  })
}

test "a full disk fails even a reset with nothing to erase, with no warning" with scenarios {
  with_chip(() => {
    set_disk_fault(:full)
    expect run_command("chip reset a") == refused(2, "\"chip\": the disk is full")
  })
}
