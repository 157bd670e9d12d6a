# bootcount
Counts the boot attempts of two firmware slots, `a` and `b`, in a simulated NOR flash chip. Each slot has an erase block of 32 bits. An attempt clears one bit, and only a reset erases. If the power fails while a bit is being cleared, that bit is left weak, and still counts as a spent attempt.

The chip is simulated in C (src/flash.c), and kept in a file between commands.

## Running it
Build it with `stet build -o tmp/bootcount`, which needs a C compiler. Keep the program beside its folder bootcount.foreign. With tmp/ on your PATH:

```console
$ bootcount chip.json init
$ bootcount chip.json attempt a
2
$ bootcount chip.json pick
a
$ bootcount chip.json reset a
3
```

| `bootcount CHIP …` | What it does | It prints |
|-|-|-|
| `init [--tries N]` | Makes a new chip, with 1 to 32 tries for each slot (3 by default) | nothing |
| `attempt SLOT` | Records an attempt | the tries left |
| `tries SLOT` | Reads a slot's counter | the tries left |
| `pick` | Chooses `a` while it has tries, and then `b` | the slot |
| `boot` | Picks a slot and records its attempt, in one step | the slot |
| `reset SLOT` | Erases the slot's block, after a good boot | the tries left |
| `replay SCRIPT` | Runs a script (`-` for standard input), and saves the chip that it leaves | a line for each step |

It exits with 1 if there's no try left to spend or to pick, with 2 for a bad command line, script or file or a failing disk, with 3 if the work was done but the output was lost, and with 101 for a panic.

## Scripted power cuts
Each line of a script is an `attempt`, `tries`, `pick`, `boot` or `reset`, and `#` starts a comment. A line that writes may end with `cut before`, `cut halfway` or `cut after`, which says when the power fails during that write. The report shows each slot's bits from the lowest, with `?` for a weak one.

```console
$ cat cuts.txt
boot cut before
boot cut halfway  # torn, and spent all the same
boot
boot cut after
boot
reset a cut halfway
tries a
$ bootcount chip.json replay cuts.txt
boot cut before        power lost                   a=111 b=111
boot cut halfway       power lost                   a=?11 b=111
boot                   slot a                       a=001 b=111
boot cut after         power lost                   a=000 b=111
boot                   slot b                       a=000 b=011
reset a cut halfway    power lost                   a=1?? b=011
tries a                1 try left                   a=1?? b=011
```

## How sure it is
Nothing is proved about the C simulator, so the proofs start from what its reads show.

**Checked on every read and write.** The program panics and saves nothing if the chip:
- shows a bit as set that was cleared or weak when it was last read, unless an erase has begun since;
- shows a bit as set after a write has begun to clear it, even a write that was torn;
- reports success for a write whose power was cut, or a power cut that wasn't asked for;
- refuses a write. The C code refuses any that would set a bit, and a bit that went weak between a read and the write after it would cause that.

**Proved,** for any chip that passes those checks:
- A slot's count is its cleared bits plus its weak bits.
- An attempt or a boot is spent once its write has begun, even if that's torn. One whose write is cut never succeeds.
- A slot's count never goes down, during a run or in what's saved, unless an erase of its block has begun. A block is only erased if the command, or its script, resets that slot.
- No write has a one where the block, read just before, had a zero or a weak bit.
- Both slots are read before each choice. One that reads as used up is never chosen, and the choice only comes up empty when both do.
- `boot` and `attempt` only print an answer once the file has been saved with fewer tries for that slot. No command saves twice, and what's saved reads back as the same chip.
- An attempt or a boot asks the chip to clear at most one set bit. Work on one slot never writes to the other's block.
- A replay performs each step that was parsed once, in order and with its own cut, and saves the chip that they leave. A slot that wasn't erased has then paid for each attempt that wasn't cut before its write. If neither was erased, the two have paid for each such boot, until no tries were left.
- The chip that `init` saves has the tries that were asked for, and none is spent.
- A command only exits with 0 once its answer is printed. It exits with 1 just when its action is refused, and with 3 just when that printing fails.

**Proved if the chip also loses no bit by itself, and an erase sets every bit,** so that only the bits it was asked to clear read as spent. That isn't checked as it runs, since a bit that goes weak by itself has to count as an attempt.
- An attempt or a boot costs exactly one try, or none if it's refused or cut before its write. Nothing else costs a try.
- A reset whose erase finishes gives all the slot's tries back.
- Any answer that `attempt`, `tries`, `pick`, `boot` or `reset` prints is right for what the file held. They only exit with 1 when there's no try to spend or to pick.

**Only tested:**
- The C simulator: that it loses no bit, that a torn bit reads as weak, that a write leaves the other block alone, and what a torn erase leaves.
- What a command line or a script's text means, what a replay's report says, the error messages, and when a command exits with 2.
- That the file keeps the counts when commands race, are killed or lose power. The proofs stop at the call that replaces the file if it hasn't changed.

A file that's edited into another valid chip is believed.
