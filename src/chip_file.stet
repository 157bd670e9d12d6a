// The file that holds the simulated chip between commands.
import file_changes
import io
import json
import tasks
import ./device { Device }
import ./slots { Counters }

pub data NotAChip { reason: json.Error }

// A save that failed, but may have put its file in place first. After any other failure, the file
// is as it was.
pub data UncertainSave { error: io.Error }

// How long a command may wait for its turn to save, in all. After that, it fails with :busy.
const max_wait = 10s

// Fails if the file exists, since replacing it would erase both counts.
pub fn create(path: Path, counters: Counters) {
  // The save looks too, but a disk error there would pass for one that may have changed the file.
  if io.exists(path) { fail io.error(path, :exists) }
  io.save_new(path, encode(counters), max_wait) catch error { fail_save(error) }
}

// Returns a device whose changes aren't saved.
pub fn open(path: Path) -> Device { Device(decode(io.read(path))) }

// Runs `work` on the device, and returns its result once the chip is saved. If another command
// saves first, it starts again from that command's chip, so `work` must only change the device.
// If `work` fails, nothing is saved.
pub fn change<T: Owned, E>(path: Path, work: fn(edit Device) -> T fails E) -> T {
  var wait_left = max_wait
  loop {
    snapshot = file_changes.snapshot(path)
    contents = snapshot.bytes else fail io.error(path, :missing)
    var device = Device(decode(contents))
    outcome = work(edit device)
    updated = encode(device.counters)
    started = Clock.monotonic()
    tasks.limit_waits(wait_left, () => snapshot.replace_if_unchanged(path, updated)) catch error {
      if error.reason != :changed { fail_save(error) }
      wait_left -= Clock.monotonic() - started
      continue
    }

    return outcome
  }
}

fn fail_save(error: io.Error) -> never {
  match error.reason {
    // A save reports any failure this way, once its file may have been renamed.
    :other => fail UncertainSave { error }
    // Only the time limit cancels a save, when it runs out between two of the save's steps.
    :canceled => fail io.Error { ..error, reason: :busy }
    else => fail error
  }
}

// Whether a file with these contents is a chip with these counters.
pub spec fn holds(contents: [u8], counters: Counters) -> Bool {
  is_utf8(json.unmarked(contents)) and json.means_as_saved(json.unmarked(contents), counters)
}

// Whether the latest save succeeded, and took the file at `path` from `was` to `now`.
pub spec fn has_saved(path: Path, was: Counters, now: Counters) -> Bool {
  last file_changes.Snapshot.replace_if_unchanged(seen, target, contents, _) returned _
    and target == path
    and seen.bytes is some(saved)
    and holds(saved, was)
    and holds(contents, now)
}

// Whether `open` or `change` has found these counters in the file at `path`.
pub spec fn has_read(path: Path, counters: Counters) -> Bool {
  (last io.read(source, _) returned contents and source == path and holds(contents, counters))
    or (last file_changes.snapshot(target, _) returned seen
      and target == path
      and seen.bytes is some(saved)
      and holds(saved, counters))
}

fn encode(counters: Counters) -> Text {
  claim holds(result, counters)

  json.encode(counters) + "\n"
}

fn decode(contents: [u8]) -> Counters {
  claim if succeeds { holds(contents, result) }
  claim every counters: Counters {
    if holds(contents, counters) { succeeds and result == counters }
  }

  json.decode_saved<Counters>(contents) catch reason { fail NotAChip { reason } }
}
