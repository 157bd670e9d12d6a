// A command that stalls, and the one that has to wait for it.
import sim
import server/scenarios { CommandResult, read_file, run_command, start_command, write_file }
import ./machine { expect_busy_is_harmless, printed, refused, with_chip }

// By this file operation, a reset has its turn to save, and has yet to replace the file.
const mid_save = 10

// Runs a command, and returns none if it's still running after this long.
fn run_for(time: Duration, arguments: Str) -> CommandResult? {
  process = start_command(arguments)
  exit_code = try process.wait_for_exit(time)
  CommandResult { exit_code, stdout: process.stdout(), stderr: process.stderr() }
}

test "a boot gives up after ten seconds behind a reset that's stalled in its save" with scenarios {
  with_chip(() => {
    _ = sim.pause_at_file_operation(
      mid_save,
      1m,
      () => run_command("chip reset a"),
      _ => {
        started = Clock.monotonic()
        expect run_for(40s, "chip boot") == refused(2, "\"chip\": it's busy")
        expect 10s <= Clock.monotonic() - started < 11s
      },
    )

    expect run_command("chip status") == printed("active=a next=a a=2 b=2")
    expect run_command("chip boot") == printed("a")
  })
}

test "wherever a command stalls, another ends in ten seconds, and busy is harmless" with scenarios {
  set_time_limit(120s)
  (file, stalled, other) = each<(Str, Str, Str)>(
    ("chip", "reset a", "boot"),
    ("chip", "reset a", "attempt b"),
    ("chip", "boot", "reset a"),
    ("chip", "boot", "activate b"),
    ("chip", "activate b", "retire b"),
    ("chip", "activate b", "replay script"),
    ("chip", "replay script", "boot"),
    ("chip", "replay script", "status"),
    ("chip", "retire b", "init"),
    ("new", "init", "init --tries 1"),
  )
  operation = each(1..=25)
  with_chip(() => {
    write_file("script", "boot cut halfway\nboot\n")
    (resumed, during) = sim.pause_at_file_operation(
      operation,
      1m,
      () => run_command("{file} {stalled}"),
      _ => (read_file(file), run_for(11s, "{file} {other}"), read_file(file)),
    )

    if operation == 25 { expect during is none }  // So no operation was left out.
    (before, ended, after) = during else return
    outcome = ended else panic("the command is still waiting")
    expect outcome.exit_code == 0
      or outcome == refused(2, "\"{file}\": it's busy")
      or outcome == refused(2, "\"{file}\": it already exists")
    expect_busy_is_harmless(outcome, before, after)
    expect_busy_is_harmless(resumed, after, read_file(file))
    expect not resumed.stderr.contains("it was stopped")  // Running out of time is being busy.
  })
}
