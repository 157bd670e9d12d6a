// Which commands write or erase the chip, and what happens once it's worn.
import server/scenarios { read_file, run_command }
import ../faulty_chips { Worn }
import ../flash { Flash }
import ../main
import ../slots { Slot, switch_block }
import ./machine { chip_text, expect_replay, printed, refused, with_chip_file }

// Runs a command on the chip, and returns the blocks that it wrote, and those that it erased.
fn wear_of(command: Str) -> (List<Int>, List<Int>) {
  (writes, erases) = (Flash.program.calls.size, Flash.erase.calls.size)
  _ = run_command("chip {command}")
  (
    Flash.program.calls[writes..].map(call => Int(call.args.block)),
    Flash.erase.calls[erases..].map(call => Int(call.args.block)),
  )
}

// The program, on a chip whose erase of b leaves three bits spent.
fn main_with_worn_b() -> u8 {
  with Flash = Worn { block: Slot.b.block, set: 0xffff_fff8 } { main.main() }
}

test "a single command only makes the writes and erases of its one action" with scenarios {
  scenarios.run(main.main, autostart: false, () => {
    for command in ["init", "reset a", "reset b", "tries a", "pick", "status"] {
      expect wear_of(command) == ([], [])
    }

    expect wear_of("boot") == ([0], [])
    expect wear_of("reset a") == ([], [0])
    expect wear_of("reset a") == ([], [])
    expect wear_of("attempt b") == ([1], [])
    expect wear_of("retire b") == ([1], [])
    for command in ["retire b", "retire a", "attempt b"] { expect wear_of(command) == ([], []) }
    expect wear_of("activate b") == ([switch_block], [1])
    expect wear_of("activate b") == ([], [1])
  })
}

test "on a worn chip, an update of the active slot is refused, but not a reset" with scenarios {
  saved = chip_text(tries: 3, b: "000", switches: "0")  // Slot b is active, and used up.
  scenarios.run(main_with_worn_b, autostart: false, files: [("chip", saved)], () => {
    expect run_command("chip retire b") == printed("0")
    expect run_command("chip activate b") == refused(1, "an erase left bits spent")
    expect run_command("chip replay -", input: "activate b\n")
      == printed("activate b             an erase left bits spent     a=111 b=000 active=b")
    expect run_command("chip reset b") == printed("0")
    expect run_command("chip status") == printed("active=b next=a a=3 b=0")
  })
}

const repeated_resets = """
  reset a                nothing to erase             a=111 b=111
  boot                   slot a                       a=011 b=111
  reset a                3 tries left                 a=111 b=111
  reset a                nothing to erase             a=111 b=111
  reset a                nothing to erase             a=111 b=111
  reset b                nothing to erase             a=111 b=111
  status                 active=a next=a a=3 b=3      a=111 b=111
  """

test "only the first reset after a boot erases, and each prints the tries left" with scenarios {
  saved = chip_text(tries: 3)
  with_chip_file(saved, () => {
    expect_replay(repeated_resets)
    expect run_command("chip reset a") == printed("3")
    expect read_file("chip") == saved + "\n"
  })
}

const cut_resets = """
  reset a cut before     nothing to erase             a=111 b=111
  reset a cut halfway    nothing to erase             a=111 b=111
  reset b cut after      nothing to erase             a=111 b=111
  boot                   slot a                       a=011 b=111
  reset a cut before     power lost                   a=011 b=111
  reset a cut after      power lost                   a=111 b=111
  reset a cut after      nothing to erase             a=111 b=111
  boot                   slot a                       a=011 b=111
  boot                   slot a                       a=001 b=111
  reset a cut halfway    power lost                   a=1?1 b=111
  """

test "a cut does nothing to a reset that skips its erase" with scenarios {
  with_chip_file(chip_text(tries: 3), () => expect_replay(cut_resets))
}

const resets_of_both_slots = """
  activate b             2 tries left                 a=11 b=11 active=b
  reset b                nothing to erase             a=11 b=11 active=b
  boot                   slot b                       a=11 b=01 active=b
  reset a                nothing to erase             a=11 b=01 active=b
  reset b                2 tries left                 a=11 b=11 active=b
  reset b cut halfway    nothing to erase             a=11 b=11 active=b
  retire a               0 tries left                 a=00 b=11 active=b
  reset b                nothing to erase             a=00 b=11 active=b
  reset a                2 tries left                 a=11 b=11 active=b
  reset a                nothing to erase             a=11 b=11 active=b
  """

test "a reset goes by its own slot's block, active or not" with scenarios {
  with_chip_file(chip_text(tries: 2), () => expect_replay(resets_of_both_slots))
}

const blank_activations = """
  activate a             1 try left                   a=1 b=1
  activate a cut halfway power lost                   a=1 b=1
  reset a cut halfway    nothing to erase             a=1 b=1
  activate b cut before  power lost                   a=1 b=1
  activate b cut after   power lost                   a=1 b=1 active=b
  activate b             1 try left                   a=1 b=1 active=b
  activate b cut before  power lost                   a=1 b=1 active=b
  reset b                nothing to erase             a=1 b=1 active=b
  """

test "an activation erases a blank block, and takes its cut" with scenarios {
  with_chip_file(chip_text(tries: 1), () => expect_replay(blank_activations))
}

const high_bit_reset = """
  reset a                nothing to erase             a=111 b=11111110
  tries b                2 tries left                 a=111 b=11111110
  reset b                3 tries left                 a=111 b=111
  reset b                nothing to erase             a=111 b=111
  """

test "a reset erases a bit that's cleared beyond the slot's tries" with scenarios {
  with_chip_file(chip_text(tries: 3, b: "11111110"), () => expect_replay(high_bit_reset))
}

const weak_bit_resets = """
  boot cut halfway       power lost                   a=?11 b=111
  reset a cut halfway    power lost                   a=?11 b=111
  reset a                3 tries left                 a=111 b=111
  reset a                nothing to erase             a=111 b=111
  """

test "a block whose only spent bit is weak isn't blank" with scenarios {
  with_chip_file(chip_text(tries: 3), () => expect_replay(weak_bit_resets))
}
