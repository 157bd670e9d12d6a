# bootcount
Counts the boot attempts of two firmware slots, `a` and `b`, in a simulated NOR flash chip. Each slot has an erase block of 32 bits. An attempt clears one bit, and only a reset erases. If the power fails while a bit is being cleared, that bit is left weak, and still counts as a spent attempt.

The chip is simulated in C (src/flash.c), and kept in a file between commands.

## Running it
Build it with `stet build -o tmp/bootcount`, which needs a C compiler. Keep the program beside its folder bootcount.foreign. With tmp/ on your PATH:

```console
$ bootcount chip.json init
$ bootcount chip.json attempt a
2
$ bootcount chip.json pick
a
$ bootcount chip.json reset a
3
```

| `bootcount CHIP …` | What it does | It prints |
|-|-|-|
| `init [--tries N]` | Makes a new chip, with 1 to 32 tries for each slot (3 by default) | nothing |
| `attempt SLOT` | Records an attempt | the tries left |
| `tries SLOT` | Reads a slot's counter | the tries left |
| `pick` | Chooses `a` while it has tries, and then `b` | the slot |
| `boot` | Picks a slot and records its attempt, in one step | the slot |
| `reset SLOT` | Erases the slot's block, after a good boot | the tries left |
| `replay SCRIPT` | Runs a script (`-` for standard input), and saves the chip that it leaves | a line for each step |

It exits with 1 if there's no try left to spend or to pick, with 2 for a bad command line, script or file, and with 3 if the work was done but the output was lost.

## Scripted power cuts
Each line of a script is an `attempt`, `tries`, `pick`, `boot` or `reset`, and `#` starts a comment. A line that writes may end with `cut before`, `cut halfway` or `cut after`, which says when the power fails during that write. The report shows each slot's bits from the lowest, with `?` for a weak one.

```console
$ cat cuts.txt
boot cut before
boot cut halfway  # torn, and spent all the same
boot
boot cut after
boot
reset a cut halfway
tries a
$ bootcount chip.json replay cuts.txt
boot cut before        power lost                   a=111 b=111
boot cut halfway       power lost                   a=?11 b=111
boot                   slot a                       a=001 b=111
boot cut after         power lost                   a=000 b=111
boot                   slot b                       a=000 b=011
reset a cut halfway    power lost                   a=1?? b=011
tries a                1 try left                   a=1?? b=011
```

## How sure it is
**Checked on every read.** If the chip shows a bit as set that was cleared or weak when it was last read, with no erase asked for since, the program panics and saves nothing. So it does if a bit that it has just cleared reads as set. The C code also refuses any write that would set a bit.

**Proved,** for any chip whose reads pass that check:
- A slot's count is its cleared bits plus its weak bits.
- During a run, a slot's count never goes down, except when that slot is reset. Nothing else erases.
- No write has a one where the block, read just before, had a zero or a weak bit.
- A slot that's used up is never chosen, and the choice only comes up empty when both are.
- A boot or an attempt only succeeds if the slot had a try left, and its count has gone up.

**Only tested:** the C simulator, including that a torn bit reads as weak; that an attempt costs no more than one try; that a reset gives the tries back; reading scripts and printing answers; and that the chip's file keeps the counts when commands race, are killed or lose power. A file that's edited into another valid chip is believed.
