# Fewer Ways to Lose

Simulated storage nodes keep each block's three copies inside one of a few groups, called copysets,
and mend those groups as machines fail, retire and join. The command drives them over a network that
loses, repeats, delays and splits, and counts the *fatal trios*: the sets of three machines that would
destroy a block if they failed together.

    stet build
    tmp/main examples/tour.txt

      tick  machines  groups  fatal  temporary  peak  partners  fragile   lost   copied  step
         0        12       8      0          0     0         0        0      0        0  join 12
         0        12       8      0          0     0         0      680      0        0  write 680
       186        12       8      8          0     8         4        0      0     1360  settle
       186        11       7      6          0     8       3-4      170      0     1360  fail 5
       216        11       7     14          7    14      4-10       89      0     1485  run 30
       370        11       7      7          0    15       2-4        0      0     1680  settle
       370        13       9      7          1     7       0-4        0      0     1680  join 2
       543        13       9      9          0    10       4-6        0      0     2168  settle
       543        13       7      9          2     9       4-6        0      0     2168  retire 1
       543        13       7      9          2     9       4-6        0      0     2168  cut 13
       843        13       7      7          0     9       2-9        0      0     2523  run 300
       843        13       7      7          0     7       2-9        0      0     2523  heal
       918        12       7      7          0     7       2-4        0      0     2523  settle

    Fatal trios: 7 of 220 possible, and 15 at the peak.
    With the same blocks scattered at random: about 210.

| Column | Meaning |
|-|-|
| fatal | Distinct holder sets of the blocks that have exactly three copies |
| temporary | Fatal trios that aren't groups, such as those that a move passes through |
| peak | The most fatal trios at any moment of the step, counted after every packet |
| partners | The fewest and the most machines that share a block with any one, and so could help rebuild it |
| fragile, lost | Blocks with one or two copies, and with none |
| copied | Copies made over the network so far |

## Scripts
A script comes from a file or standard input. It has one command on each line, and `#` starts a
comment. Machines are numbered from 1 as they join. Time passes only in `run` and `settle`.

| Command | What it does |
|-|-|
| `join N` | Adds N machines, and evens out seats and blocks |
| `write N` | Writes N blocks. Each starts on one machine, which has to copy it |
| `fail M...` | Destroys these machines and their disks, all at once |
| `retire M...` | Has these machines hand over their copies, and then stop |
| `rebalance` | Does what `join` does with no newcomers, to win back partners after repairs |
| `cut M...`, `heal` | Splits these machines off from the others and the operator, or ends the split |
| `run N`, `settle` | Runs for N ticks, or until there's nothing left to copy or drop |
| `show groups`, `show machines`, `show trios` | Lists the groups, each machine's partners, or the fatal trios |

`--seats` is how many groups each machine sits in, and `--room` is how many blocks a group holds.
`--watch` adds a row for each tick that changes the risk, and `--help` lists the network's options.
The same script, options and `--seed` give the same output. It exits with 1 if a `settle` runs out of
`--patience`, and with 2 for a mistake in the options or the script. Lost data is a result, not an error.

To see the trade between fatal trios and the time that a repair takes, compare these:

    printf 'join 30\nwrite 9000\nsettle\nfail 1\nsettle\n' | tmp/main --seats 1 --room 900
    printf 'join 30\nwrite 9000\nsettle\nfail 1\nsettle\n' | tmp/main --seats 6 --room 150

## How it works
The operator announces only what happened, such as who joined or left. Each node polls for that news,
and works out the groups for itself by the same rules (src/layout.stet). It offers each block that it
holds to the block's group, and drops a copy that it shouldn't have once all three members have
confirmed theirs (src/node.stet). An observer counts what's on the disks (src/census.stet).

Since every node keeps the whole layout, memory grows with machines times blocks. A run with a failure
and a join took 9 s and 0.9 GB for 300 machines and 60,000 blocks, and 72 s and 3.3 GB for twice each.

## What's proved
- The number of fatal trios is exactly the number of distinct holder sets of blocks with three copies,
  and the holders that it counts are exactly those on the running machines' disks. The peak is never
  below it.
- While any group has room, a block that needs repair goes to an existing one. If a departure makes a
  new group, every group that lost no member is full. No group is assigned more blocks than its room.
- A node drops a copy only if it's outside the block's group, as far as it has heard, and all three
  members have confirmed that same version of the block's placement. A node confirms only a copy that
  it has, as a member at that version.

## What's only tested
- That those rules together never take a block below three copies, apart from failures. Random stories
  are audited against the disks after every packet, and another test replays old letters at will.
- That nodes agree on the groups, and that every surviving block with room ends up on just its group.
- The choice of members, the number of groups after a join, and the writing off of lost blocks.
- That the peak is never too high, the other columns, reading the script, and printing the numbers.
