# Reviews

## 2027-01-09, after "Move a machine to another rack"

### Bug: a failure that was repaired long ago lets a `move` put all of a block's copies in one rack
With the default options:

    join 1 rack a
    join 1 rack x
    join 1 rack y
    write 100
    settle
    fail 2
    join 1 rack b
    settle
    fail 3
    join 1 rack c
    settle            # fully repaired: every block is on 1, 4 and 5, in racks a, b and c
    retire 5
    move 1 rack c
    move 4 rack c
    settle
    fail rack c

**Right answer:** `move 1 rack c` is refused with exit 2. README.md says "A move mustn't let two racks
destroy a block", and rule 9 says that once a block has had copies in three racks, it takes failures in
three to lose it. These blocks were back in three racks when the third `settle` ended. The same move is
refused if the cluster has never had a failure.

**What it did:** it accepted both moves with no warning, and one rack's failure then gave
`Blocks lost: 100 of 100.` and exit 0.

One earlier failure is enough for two racks to lose data. `join 1 rack a`, `join 1 rack b`,
`join 1 rack x`, `write 100`, `settle`, `fail 3`, `join 1 rack c`, `settle`, `retire 4`, `move 1 rack b`
and `fail rack b c` also lose all 100. README.md and NOTES.md do say that failed copies count, but they
give that as a reason to refuse a move, and don't warn that it lets one through. The claims hold, since
they count every failure since the run began. I saw it only while blocks were waiting for a group, and
couldn't bring it about in six racks of ten.

### Stated gaps that could hurt, for the owner to decide
I saw each of these. NOTES.md gives them all.
1. **A last copy can be dropped on the word of machines that have failed.** The example in NOTES.md
   shows nothing lost after `fail 4 5 6`, and `settle` then loses the block with no further failure.
   SPEC.md's "only after its replacement is confirmed" is met, but the replacements are gone.
2. **A last copy in the mail can be thrown away by a running machine.** With `--seats 1 --loss 0
   --repeats 0 --delay 10 --seed 175`, after `join 6`, `write 1`, `run 89` and `fail 3`, a copy is on
   its way over a network that loses nothing, and `settle` still ends with the block lost.
3. **A waiting block stays on one disk while other machines run.** `join 3`, `write 100`, `retire 3` and
   `settle` leave every block with one copy, though all three machines are running. `fail 1` loses 40.
4. **A rack that's learned late often can't be recorded,** which is one of the ticket's two uses for
   `move`. After `join 60`, `write 8400` and `settle` with `--room 300`, moving 1 to 10 into rack a, 11
   to 20 into rack b and so on is refused for 36 of the 60 machines.
5. **A machine can't be carried into a failed rack to restore it.** After `join 2 rack a`,
   `join 1 rack b`, `join 1 rack c`, `write 100`, `settle` and `fail rack c`, `move 2 rack c` is refused
   and the blocks go on waiting with two copies, though the move would make room to repair them all.
   Moving to a made-up rack, settling and then moving to c works.
6. **A mistyped `join` isn't refused.** `join 3000000` had taken 2 GB when I stopped it after 5 s.

### What I tried, and found nothing wrong in
- About 11,000 random scripts of 30 steps, with racks, moves, cuts, retirements and varied options.
  After each step I checked the listings against the rules on groups, racks, seats, room, waiting and
  `only here`, and that nothing changes after a `settle`. None panicked or failed to settle.
- Odd scripts: empty, CR LF, a byte order mark, a 50 MB comment, racks named `rack` and `1`, a link, a
  pipe, a folder, the program's own output, a full disk, and the largest values of the options.
- Large runs: up to 500 machines or 100,000 blocks, very uneven racks, every trio a group, 300
  replacements in turn, 20,000 small writes, and 200 moves during a repair. The slowest took 45 s, for
  `join 300`, `write 20000` and `settle` with `--seats 20`.
