# Reviews

## 2027-01-07, at 7c87c2f: no bug found
**Tried,** on the built program:
- 300,000 random replay steps and 1,800 single commands, against a separate model. The 300 chips had 1 to 32 tries, and began blank, weak, used up or with a full switch block. Every report line, answer, exit code and saved bit matched.
- A chip file cut at every byte, doubled, or with repeated, unknown or impossible fields. One reached through a link, a dangling link or /dev/stdin, and one removed or replaced during a replay.
- Scripts with a byte order mark, CR LF, tabs, NUL, bad UTF-8 or a late mistake. A report, and the chip's own file, given as the script. A million steps took 13 s and 72 MB.
- 450 attempts sent a signal at a random moment, and 20 races of 80 commands, some through a link. No reported attempt was lost or given out twice.
- A full disk, and a failure of the rename and of each sync.

**For the owner to decide.** Each was seen, and could hurt a user:
1. **No claim or test covers the health check's own command.** That a reset skips a blank block is proved for the action and for a replay. But a scratch copy whose `reset` command always erased still met all 185 claims, and passed all 80 tests and the script, since it prints and saves the same. The committed code does skip the erase. Should a claim tie each command to its one action?
2. **`reset` undoes `retire`.** After `retire b`, `reset b` gives b its 3 tries, and `reset b cut halfway` gives it one, so b boots once a is used up. The ticket's cases ask for the first. But a health check that resets the spare slot during an update lets a half-written image boot.
3. **A reset with nothing to erase still rewrites the chip's file,** with two syncs. So the health check wears the disk that holds it, and on a full disk it exits with 2, though it had nothing to change.
4. **Exit code 2 doesn't mean that nothing changed.** When the last sync failed, `activate b` exited with 2 and b was active, and `boot` exited with 2 and a try was spent. The message is the same as for a failure that changed nothing.
5. **A boot does wait for a replay's save,** though README.md's limits say that it never waits. With the replay's sync held up, a boot took 4 s. It doesn't wait for the steps.
6. **A replay can be held off without a word.** One that takes 0.7 s alone was still running after 10 s beside commands that kept changing the chip. Resets of a blank block don't hold it off.
7. **A script with only CR line ends can be skipped silently.** `# x\rboot\rboot\r` runs no step, and exits with 0.
8. **A hard link to the chip keeps the old counts,** so a spent try can be spent again through it.

The limits on worn chips can't be reached with the simulator, and weren't tried.

## 2027-01-07, at c63b6c2: no bug found
This review looked where the one above didn't, and didn't repeat its random steps or damaged files.

**Tried,** on the built program:
- 969 runs of `init`, `boot` and `activate`, each killed or given an error at one of its file calls. The chip was always the old one or the new one, no answer came before its save, and the next command worked and left no stray file.
- The simulator's process killed during a replay, which exits with 101 and saves nothing. A replay suspended and resumed around a `retire`, which it kept.
- Odd command lines, `--tries` values and file names, closed standard streams, an empty environment, few file descriptors, and the program linked to or moved from its folder. A save keeps the file's permission bits and extended attributes.
- 30 races of eight `init`s, 200 boots at once on ten chips in one folder, 100 resets beside 20 boots, and 600 reads during switches. All counts were right.
- 100,000 steps took 1.3 s alone, and 5 s on one busy core.
- The given cases, and a chip passed to and from a build from before `activate`.

**Tried on scratch copies with a faulty simulator:** stuck bits in a slot or in the switch block, and a torn write that leaves no trace. Each did what README.md and NOTES.md say.

**For the owner to decide,** besides the eight above. Each was seen:

9. **A command that's suspended in its save holds off every boot.** This widens gap 5 to the health check. With a `reset` of a blank block stopped at its first sync, `boot` said that it was waiting for the lock, and was still waiting after 60 s. `status` still answered. Should a boot give up after a while?
10. **On a worn chip, `activate` can succeed and leave the slot unable to boot.** It only refuses when it has to switch, but a failed update leaves its slot active. On a scratch copy whose erase of b does nothing, `activate b`, three boots, `retire b` and `activate b` printed `0` and exited with 0. So an updater that goes by the exit code reports success, and a still boots. The committed simulator can't reach this.
11. **A small limit on file size makes the program panic,** though the chip's file is tiny. Under `ulimit -f 100`, `status` fails with "the program has too many open files", and under `ulimit -f 0`, `boot` does too, exiting with 101 and changing nothing. `ulimit -f 1000` is enough. The limit falls on the memory that Stet shares with the simulator's process.
