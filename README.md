# Fewer Ways to Lose

Simulated storage nodes keep each block's three copies inside one of a few groups, called copysets,
and mend those groups as machines fail, retire and join. The command drives them over a network that
loses, repeats, delays and splits, and counts the *fatal trios*: the sets of three machines that hold
a block's only three copies, and so would destroy it if they failed together. Other failures can lose
data too, while a block has fewer copies or is being moved. NOTES.md says how.

    stet build
    tmp/main examples/tour.txt

      tick  machines  groups  fatal  temporary  peak  partners  fragile   lost   copied  step
         0        12       8      0          0     0         0        0      0        0  join 12
         0        12       8      0          0     0         0      680      0        0  write 680
       186        12       8      8          0     8         4        0      0     1360  settle
       186        11       7      6          0     8       3-4      170      0     1360  fail 5
       216        11       7     14          7    14      4-10       89      0     1485  run 30
       370        11       7      7          0    15       2-4        0      0     1680  settle
       370        13       9      7          1     7       0-4        0      0     1680  join 2
       543        13       9      9          0    10       4-6        0      0     2168  settle
       543        13       7      9          2     9       4-6        0      0     2168  retire 1
       543        13       7      9          2     9       4-6        0      0     2168  cut 13
       843        13       7      7          0     9       2-9        0      0     2523  run 300
       843        13       7      7          0     7       2-9        0      0     2523  heal
       918        12       7      7          0     7       2-4        0      0     2523  settle

    Fatal trios: 7 of 220 possible, and 15 at the peak.
    With the same blocks scattered at random: about 210.

| Column | Meaning |
|-|-|
| fatal | Distinct holder sets of the blocks that have exactly three copies |
| temporary | Fatal trios that aren't groups, such as those that a move passes through |
| peak | The most fatal trios at any moment of the step, counted after every packet |
| partners | The fewest and the most machines that share a block with any one, and so could help rebuild it |
| fragile, lost | Blocks with one or two copies, and with none |
| copied | Copies made over the network so far |

If a run ends with blocks that are fragile, waiting for a group or lost, the summary has a line for each
of those, in that order.

## Scripts
A script comes from a file or standard input. It has one command on each line, and `#` starts a
comment. Machines are numbered from 1 as they join. Time passes only in `run` and `settle`.

| Command | What it does |
|-|-|
| `join N` | Adds N machines, and evens out seats and blocks |
| `join N rack NAME` | Adds them to that rack, which may be new, in use or emptied |
| `write N` | Writes N blocks. Each starts on one machine, which has to copy it |
| `fail M...` | Destroys these machines and their disks, all at once |
| `retire M...` | Has these machines hand over their copies, and then stop |
| `move M rack NAME` | Puts a serving machine in that rack, which may be new, in use or emptied, with its copies |
| `rebalance` | Does what `join` does with no newcomers, to win back partners after repairs |
| `cut M...`, `heal` | Splits these machines off from the others and the operator, or ends the split |
| `fail rack NAME...`, `retire rack NAME...`, `cut rack NAME...` | Does the same to those racks' serving and retiring machines, or for `retire` just the serving ones |
| `run N`, `settle` | Runs for N ticks, or until there's nothing left to copy or drop |
| `show groups`, `show machines`, `show trios` | Lists the groups, each machine's partners, or the fatal trios |
| `show racks` | Lists the named racks, with their running machines, their copies and what's only there |

A block that would start on a cut-off machine starts on the lowest-numbered member of its group that
isn't cut off. A cut never changes the choice of group. So if all three members are cut off, the block
starts beyond the cut anyway, and stays on that one disk until a `heal`.

`--seats` is how many groups each machine sits in, and `--room` is how many blocks a group holds.
`--watch` adds a row for each tick that changes the risk, and `--help` lists the network's options.
The same script, options and `--seed` give the same output. It exits with 1 if a `settle` runs out of
`--patience`, and with 2 for a mistake in the options or the script. Lost data is a result, not an error.

To see the trade between fatal trios and the time that a repair takes, compare these:

    printf 'join 30\nwrite 9000\nsettle\nfail 1\nsettle\n' | tmp/main --seats 1 --room 900
    printf 'join 30\nwrite 9000\nsettle\nfail 1\nsettle\n' | tmp/main --seats 6 --room 150

## Surviving a rack's failure
A group's three machines are always in three different racks. Such a trio is *allowed*, and a machine
that joins without a rack counts as a rack of its own. With only two racks there are no groups, so
writes are refused and blocks wait. A rack's name is ASCII letters, digits and hyphens, doesn't begin
with a hyphen, and case matters.

    tmp/main examples/racks.txt --room 300

      tick  machines  groups  fatal  temporary  peak  partners  fragile   lost   copied  step
         0        10       0      0          0     0         0        0      0        0  join 10 rack a
         0        20       0      0          0     0         0        0      0        0  join 10 rack b
         0        30      20      0          0     0         0        0      0        0  join 10 rack c
         0        40      27      0          0     0         0        0      0        0  join 10 rack d
         0        50      34      0          0     0         0        0      0        0  join 10 rack e
         0        60      40      0          0     0         0        0      0        0  join 10 rack f
         0        60      40      0          0     0         0     8400      0        0  write 8400
       403        60      40     40          0    40       3-4        0      0    16800  settle

    rack  machines  copies  only here
    a     10        4200    0
    b     10        4200    0
    c     10        4200    0
    d     10        4200    0
    e     10        4200    0
    f     10        4200    0

      tick  machines  groups  fatal  temporary  peak  partners  fragile   lost   copied  step
       403        50      28     20          0    40       2-4     4200      0    16800  fail rack a
      1098        50      28     28          0   112       2-4        0      0    26820  settle

After a plain `join 60`, the same ten machines would take 840 blocks with them. `only here` counts the
blocks with a copy in that rack and on no disk outside it, which is how much `lost` would rise if the
rack failed now. It's above 0 just after a write, for example, until the new blocks have been copied.
Once a rack has been named, `show machines` gives each machine's rack too.

Seats are as even as the racks allow. With just three racks each has a machine in every group, so a
small rack's machines may sit in many more groups than `--seats`.

## Moving a machine to another rack
`move 1 rack g` takes no time, and machine 1 keeps its number, its copies, its groups and its side of any
cut. In the six racks above it makes no copies, where retiring it and joining another makes 1,886. If the
move makes room for waiting blocks, they're repaired at once. Otherwise it forms no groups, and leaves
the seats for `rebalance` to even out. The rack that it left is still listed.

A move mustn't let two racks destroy a block, so it's refused with exit 2 in these cases:

| The move would | What to do |
|-|-|
| Put two of a group's machines in one rack | Choose another rack, or retire the machine and join a new one |
| Leave a block in two racks that has been in three, counting the copies that machines failed with since it was last restored | Choose another rack, or `settle` once the block has a group |
| Bring together machines that a node with old news may count on when it drops a copy | `heal` any cut, and `settle` |

A block is *restored* when a `run` or a `settle` ends with it on running machines in three racks. Until
then a failed copy counts, even if the block never left three racks. A serving machine can always move to
a new rack.

## How it works
The operator announces only what happened, such as who joined or left (src/operator.stet). Each node
polls for that news, and works out the groups for itself by the same rules (src/layout.stet). It
offers each block that it holds to the block's group, and drops a copy that it shouldn't have once
all three members have confirmed theirs (src/node.stet). An observer counts what's on the disks
(src/census.stet).

Nodes that have heard the same news reach the same layout, so the simulation lets them share one, and
seldom works it out twice. A run with a failure and a join took 1 s and 60 MB for 300 machines and 60,000
blocks, and 30 s and 0.5 GB for ten times each. Placing a block looks at every group, so with `--room 1`
time grows with the square of the blocks: on 300 machines, 20,000 took 2 s and 100,000 took 43 s.

## What's proved
These hold for any number of machines and blocks, and whatever the network loses, repeats or delays.

- **The count.** The number of fatal trios is exactly the number of distinct holder sets of blocks with
  three copies, and the holders that it counts are exactly those on the running machines' disks. Each
  command or packet leaves the peak at the higher of the old peak and the new count, and the peak
  never falls while a step is carried out.
- **Partners.** A machine's partners are just the others that hold one of its blocks.
- **Repairs.** While any group has room, a block that needs repair goes to an existing one. If a
  departure makes a new group, every group that lost no member is full. If no block was waiting, a join
  never raises the number of groups above machines × seats ÷ 3, rounded up.
- **Drops.** A node drops a copy only if it's outside the block's group, as far as it has heard, and all
  three members have confirmed that same version of the block's placement. The version goes up whenever
  the group changes.
- **Three copies.** A block that once had three copies is lost only if three of its holders fail. After
  any drop, three machines have the block or had it when they failed. src/cluster/safety.stet has the argument.
- **Racks.** No group has two machines in one rack, in the operator's layout, or in any node's by the
  racks that it has heard of. A machine stays in the rack that it joined until a `move` names it. Once a
  block has had copies in three racks, it's lost only if its holders in three different racks have
  failed, even if it changes groups or machines are moved.
- **Restored blocks.** When a `run` or a `settle` ends, no failed copy counts among the racks of a block
  that's on running machines in three. Once a `settle` ends with a block in three racks, it's lost only if
  machines in three different racks fail after that, whatever failed before and whatever moves follow.
- **Writes.** A new block starts on a member of its group, which is cut off only if all three are.
- **Moves.** A `move` changes one serving machine's rack, and touches no disk, no mail and no cut. One
  that's refused, or is to the machine's own rack, changes nothing. If no block is waiting, a move
  changes no group and gives no block a new one. Once every node has heard all the news, a serving
  machine's move is refused only if it would leave a group or a block in fewer than three racks.
- **Only here.** Failing a rack raises the number of lost blocks by exactly that rack's `only here`,
  after moves too.
- **No block is forgotten.** Each has a group, is waiting, or is written off, and just one of those. In
  the operator's layout, every group's machines are running, and none has been told to retire. A block
  waits only if all groups are full and no other allowed trio could be formed, though that rests on a
  count of allowed trios that's only tested. After each command and each tick, the blocks that are
  written off are just those with no copy on a disk or in the mail, so none of them takes up room.
- **Agreement.** Nodes that have heard the same news have the same layout. Whenever the cluster counts
  as settled, each surviving block is on just the three machines of its group, unless it's waiting.
- **Refusals.** A refused `write`, `fail` or `retire` changes nothing. `fail` and `retire` are refused
  just when they name a machine that's unknown or has failed, or `retire` names one that has left. A
  refused command on racks changes nothing either, and `fail rack` is refused just when one of its racks
  has no running machine.

These rules still let a node drop a copy, even the last one, on the word of machines that have since
failed. NOTES.md has an example, in which three racks fail.

What Repairs and Moves say about groups is proved of each step in src/layout.stet. That a command takes
the right step, and no other, is only tested.

The proofs are about calls that return, so they don't rule out a panic or an endless loop. That's also
why `stet prove` lists `Layout.after`, `Layout.spare_room` and `Racks.allowed_trios` under Assumed. They
stop at the numbers that the cluster holds, and don't cover what's printed.

## What's checked as it runs
A slip in these would stop the program with a panic: that a write which was accepted finds room, that a
new group isn't one already, that no group is given more blocks than its room, that equal racks
with uneven seats have a seat to move, and that a move which a node hears of crowds none of its groups.

## What's only tested
- That the cluster does settle once the network lets messages through, that no disk changes after that,
  and that a copy has the right contents. Random stories are audited against the disks after every
  packet.
- The choice of members and of a block's group, the evening out of seats and blocks, and the number of
  groups after a join when blocks were waiting. Also that a departure leaves the blocks of other groups
  where they are, and makes no more new groups than its blocks need.
- Which member a new block starts on, and that a cut doesn't change its group.
- How much room is left for a write, and the count of allowed trios. A repair gives up on forming a
  group when there are that many already.
- That a command on racks does what naming their machines would, which refusal or advice it gives, and
  the other columns of `show racks`.
- Which message a refused `move` gives, which moves are allowed while some node is behind on the news,
  and the order in which racks are listed.
- That `--watch` stays quick with many blocks, and that a run stays quick with few racks, or with many
  groups, joins or moves.
- That the peak is reset between steps, the peak of the whole run, the fewest and most partners, the
  other columns, the network's faults, reading the script, and printing the numbers and the summary.
