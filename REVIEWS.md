# Reviews

## 2027-01-09, after "Move a machine to another rack"

### Bug: a failure that was repaired long ago lets a `move` put all of a block's copies in one rack
With the default options:

    join 1 rack a
    join 1 rack x
    join 1 rack y
    write 100
    settle
    fail 2
    join 1 rack b
    settle
    fail 3
    join 1 rack c
    settle            # fully repaired: every block is on 1, 4 and 5, in racks a, b and c
    retire 5
    move 1 rack c
    move 4 rack c
    settle
    fail rack c

**Right answer:** `move 1 rack c` is refused with exit 2. README.md says "A move mustn't let two racks
destroy a block", and rule 9 says that once a block has had copies in three racks, it takes failures in
three to lose it. These blocks were back in three racks when the third `settle` ended. The same move is
refused if the cluster has never had a failure.

**What it did:** it accepted both moves with no warning, and one rack's failure then gave
`Blocks lost: 100 of 100.` and exit 0.

One earlier failure is enough for two racks to lose data. `join 1 rack a`, `join 1 rack b`,
`join 1 rack x`, `write 100`, `settle`, `fail 3`, `join 1 rack c`, `settle`, `retire 4`, `move 1 rack b`
and `fail rack b c` also lose all 100. README.md and NOTES.md do say that failed copies count, but they
give that as a reason to refuse a move, and don't warn that it lets one through. The claims hold, since
they count every failure since the run began. I saw it only while blocks were waiting for a group, and
couldn't bring it about in six racks of ten.

### Stated gaps that could hurt, for the owner to decide
I saw each of these. NOTES.md gives them all.
1. **A last copy can be dropped on the word of machines that have failed.** The example in NOTES.md
   shows nothing lost after `fail 4 5 6`, and `settle` then loses the block with no further failure.
   SPEC.md's "only after its replacement is confirmed" is met, but the replacements are gone.
2. **A last copy in the mail can be thrown away by a running machine.** With `--seats 1 --loss 0
   --repeats 0 --delay 10 --seed 175`, after `join 6`, `write 1`, `run 89` and `fail 3`, a copy is on
   its way over a network that loses nothing, and `settle` still ends with the block lost.
3. **A waiting block stays on one disk while other machines run.** `join 3`, `write 100`, `retire 3` and
   `settle` leave every block with one copy, though all three machines are running. `fail 1` loses 40.
4. **A rack that's learned late often can't be recorded,** which is one of the ticket's two uses for
   `move`. After `join 60`, `write 8400` and `settle` with `--room 300`, moving 1 to 10 into rack a, 11
   to 20 into rack b and so on is refused for 36 of the 60 machines.
5. **A machine can't be carried into a failed rack to restore it.** After `join 2 rack a`,
   `join 1 rack b`, `join 1 rack c`, `write 100`, `settle` and `fail rack c`, `move 2 rack c` is refused
   and the blocks go on waiting with two copies, though the move would make room to repair them all.
   Moving to a made-up rack, settling and then moving to c works.
6. **A mistyped `join` isn't refused.** `join 3000000` had taken 2 GB when I stopped it after 5 s.

### What I tried, and found nothing wrong in
- About 11,000 random scripts of 30 steps, with racks, moves, cuts, retirements and varied options.
  After each step I checked the listings against the rules on groups, racks, seats, room, waiting and
  `only here`, and that nothing changes after a `settle`. None panicked or failed to settle.
- Odd scripts: empty, CR LF, a byte order mark, a 50 MB comment, racks named `rack` and `1`, a link, a
  pipe, a folder, the program's own output, a full disk, and the largest values of the options.
- Large runs: up to 500 machines or 100,000 blocks, very uneven racks, every trio a group, 300
  replacements in turn, 20,000 small writes, and 200 moves during a repair. The slowest took 45 s, for
  `join 300`, `write 20000` and `settle` with `--seats 20`.

## 2027-01-09, a second review of the same code

### The bug above also loses data in six racks of ten, with no block waiting
It's still there. With `--room 300`, take `join 10 rack a` to `join 10 rack f`, and then:

    write 8400
    settle
    fail rack a
    settle            # fully repaired: no block is fragile, lost or waiting
    retire 46
    move 58 rack e
    fail rack e b
    settle

**Right answer:** the move is refused with exit 2, since "a move mustn't let two racks destroy a block".
300 blocks are on just 11, 46 and 58, in racks b, e and f. It is refused without the `retire`, and
without the move nothing is lost.

**What it did:** it accepted the move, and ended with `Blocks lost: 300 of 8400.` and exit 0. So a fix
has to cover blocks that are on their way to a new group, as well as those that are waiting.

### Bug: joins and rebalances take minutes if the blocks don't divide evenly among the groups
With the default options, at the size that README.md gives as taking 9 s:

    { printf 'join 280\nwrite 59999\nsettle\n'; yes 'join 1' | head -20; echo settle; } | tmp/main

**Right answer:** about 20 s, which is what it takes here with `write 60000`. Both runs end with the same
number of groups, after about as many ticks and copies.

**What it did:** it took 263 s, and 245 s with `write 59950`. At this size each `join` or `rebalance`
adds about 12 s, even a `rebalance` that has nothing to move. With `--room 3000`, after `join 30`,
`write 60000` and `settle`, 270 lines of `join 1` and a `settle` took 358 s, and one `join 270` took 8 s.

### Bug, minor: a small `--room` makes a small cluster slow
`join 60`, `write 8400` and `settle` with `--room 1` give each block its own trio, as a user might to
compare with scattered copies.

**Right answer:** a few seconds at most. With the default room it makes the same 16,800 copies in 0.1 s,
and README.md ties the cost only to the numbers of machines and blocks.

**What it did:** it took 82 s.

### More gaps that could hurt, for the owner to decide
I saw each of these. NOTES.md gives the rules behind the first three.
1. **A write goes to a machine that's cut off, though its group's other two can be reached.** With one
   machine in each of racks a, b and c, `cut rack a`, `write 100` and `run 10000` leave 40 blocks on
   that one disk, and `fail rack a` loses them.
2. **Repairs can leave a healthy machine with nothing to do.** After `join 12`, `write 200` and `settle`,
   failing 1, 2 and 3 with a `settle` after each leaves machine 5 with no seat and no copy, while four
   others hold 100 each. Nothing advises a `rebalance`.
3. **The summary is silent about fragile blocks.** `join 3` and `write 100` end with just
   `Fatal trios: 0 of 1 possible`, when any one failure would lose data. Only the row shows it.
4. **`settle` can fail with nothing to copy or drop,** which is when README.md says that it ends. After
   `join 6`, `write 100`, `settle`, `cut 1` and `move 1 rack a`, it runs 100,000 ticks and exits with 1,
   as machine 1 can't hear of the move. The message does advise a `heal`.

### What I tried, and found nothing wrong in
- About 16,000 random scripts, each run in several ways that should agree: twice, with `--watch`, with a
  listing after every step, a tick at a time, and with the racks renamed. The peaks and the rows of
  `--watch` were as the single ticks predict, and a second `rebalance` never made a copy or a group.
- Half of those had no `move`, so I compared them with the program from before the ticket. 98 differed,
  each from a join whose seats are now even, as the ticket asks.
- The choice of partners, for 11 ways to build or repair 60 machines with 2, 6 and 10 seats. No machine
  had fewer than 3 of 4, 11 of 12 or 17 of 20 partners.
- Failing and replacing whole racks of up to 300 machines, a forgotten `heal`, a million idle ticks,
  90% loss, and numbers written in odd ways. The slowest took 47 s.
