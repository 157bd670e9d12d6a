// These tests hold the chip's file for a while, as a slow command would.
import system { FakeDisk }
import tasks
import ./counter { Tries }

with Fs, Disk, FileInfo, FileControl = FakeDisk.new()

// Keeps other saves waiting for this long, and then saves a chip with this many tries.
fn save_slowly(time: Duration, tries: Tries) {
  io.save_with("chip", add => {
    _ = tasks.sleep(time)
    add(encode(Counters.erased(tries)))
  })
}

// Takes this long over an attempt on slot a, as a long replay would.
fn attempt_slowly(time: Duration) {
  change("chip", (edit device) => {
    _ = tasks.sleep(time)
    device.attempt(:a, :steady)
  })
}

test "a change waits its turn, and the time that its own work takes doesn't count" {
  work = each(1s, 1m)
  create("chip", Counters.erased(3))
  _ = tasks.all(() => save_slowly(work + 9s, 5), () => attempt_slowly(work))
  expect open("chip").counters.tries_left(:a) == 4
}

test "a change gives up once its waits add up to ten seconds" {
  create("chip", Counters.erased(3))
  _ = tasks.all(
    () => {
      save_slowly(8s, 5)
      _ = tasks.sleep(1s)
      save_slowly(7s, 6)
    },
    // This waits from 2 s to 8 s, starts again, and then waits from 10 s.
    () => {
      expect attempt_slowly(2s) fails io.Error { reason: :busy, .. }
    },
  )

  expect open("chip").counters == Counters.erased(6)
}
