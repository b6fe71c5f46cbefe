# Fewer Ways to Lose

This program simulates a storage cluster, so that an operator can see how likely it is to lose data, and
what lowering that risk costs. If copies are scattered at random, almost any three machines that fail
together will destroy something. Keeping the copies on a few chosen trios leaves far fewer ways to lose,
but makes it slower to recover from a failure. You give the program a script of joins, writes and
failures. It plays them out over a network that loses, repeats and delays packets, and reports the risk.

- A *block* is a piece of data. The cluster aims to keep three copies of it, on different machines.
- A *group*, also called a copyset, is three machines that keep the same blocks. Each block belongs in one
  group, and `--room` is how many blocks a group can hold.
- A *seat* is a machine's place in one group. `--seats` is how many groups each machine should sit in.
- A *fatal trio* is three machines that hold a block's only three copies, and so would destroy it if they
  failed together.
- When a machine leaves, a *repair* gives each block of its groups another group, and the machines then copy
  it there. A block *waits* if no group has room for it and none can be formed.
- *News* is what the operator has announced, such as who joined or left. Each machine runs a *node*, which
  hears the news over the network, and so may be behind.

## Running it
Build the program, and give it a script. This one writes 680 blocks to twelve machines, and then puts them
through a failure, two newcomers and a retirement.

    stet build
    tmp/main examples/tour.txt

      tick  machines  groups  fatal  temporary  peak  partners  fragile   lost   copied  step
         0        12       8      0          0     0         0        0      0        0  join 12
         0        12       8      0          0     0         0      680      0        0  write 680
       186        12       8      8          0     8         4        0      0     1360  settle
       186        11       7      6          0     8       3-4      170      0     1360  fail 5
       216        11       7     14          7    14      4-10       89      0     1485  run 30
       370        11       7      7          0    15       2-4        0      0     1680  settle
       370        13       9      7          1     7       0-4        0      0     1680  join 2
       543        13       9      9          0    10       4-6        0      0     2168  settle
       543        13       7      9          2     9       4-6        0      0     2168  retire 1
       543        13       7      9          2     9       4-6        0      0     2168  cut 13
       843        13       7      7          0     9       2-9        0      0     2523  run 300
       843        13       7      7          0     7       2-9        0      0     2523  heal
       918        12       7      7          0     7       2-4        0      0     2523  settle

    Fatal trios: 7 of 220 possible, and 15 at the peak.
    With the same blocks scattered at random: about 210.

Each step of the script prints a row, with the time in ticks, the number of machines that are running, the
number of groups, and these figures:

| Column | What it counts |
|-|-|
| fatal | The fatal trios |
| temporary | The fatal trios that aren't groups, as when a block is on its way from one group to another |
| peak | The most fatal trios at any moment of the step, counted after every packet |
| partners | The fewest and the most machines that share a block with any one machine, and so could help rebuild it |
| fragile | The blocks with one or two copies |
| lost | The blocks with no copy on any disk |
| copied | The copies made over the network so far |

A fragile block makes no trio fatal. So the count can fall just after a failure, when the data is in most
danger, and you should read the two columns together.

The summary compares the fatal trios with all trios of running machines. If the script ends with blocks that
are fragile, waiting or lost, it has a line for each of those, in that order.

More seats mean more fatal trios, but a quicker recovery. To see that, compare the last rows of these runs:

    printf 'join 30\nwrite 9000\nsettle\nfail 1\nsettle\n' | tmp/main --seats 1 --room 900
    printf 'join 30\nwrite 9000\nsettle\nfail 1\nsettle\n' | tmp/main --seats 6 --room 150

`--watch` adds a row for each tick that changes the risk, and `--help` lists the network's options. The same
script, options and `--seed` always give the same output. The program exits with 1 if a `settle` takes more
ticks than `--patience` allows, and with 2 for a mistake in the options or the script, or a step that's
refused. Lost data is a result, and not an error.

## Writing a script
A script comes from a file or from standard input. It has one command on each line, and `#` starts a
comment. Machines are numbered from 1 as they join, and each is *serving* until it fails or is told to
retire. Time passes only in `run` and `settle`.

| Command | What it does |
|-|-|
| `join N` | Adds N machines, and evens out seats and blocks |
| `join N rack NAME` | Adds them to that rack, which may be new, in use or emptied |
| `write N` | Writes N blocks. Each starts on one member of its group, which has to copy it to the others |
| `fail M...` | Destroys these machines and their disks, all at once |
| `retire M...` | Has these machines hand over their copies, and then stop |
| `move M rack NAME` | Puts a serving machine in that rack, which may be new, in use or emptied, with its copies |
| `rebalance` | Does what `join` does with no newcomers, to win back partners after repairs |
| `cut M...` | Splits these machines off from the others and from the operator |
| `heal` | Ends the split |
| `fail rack NAME...`, `retire rack NAME...`, `cut rack NAME...` | Does the same to those racks' serving and retiring machines, or for `retire` just the serving ones |
| `run N` | Runs for N ticks |
| `settle` | Runs until there's nothing left to copy or drop, and every running machine has heard all the news |
| `show groups`, `show machines`, `show trios` | Lists the groups, each machine's seats, copies and partners, or the fatal trios |
| `show racks` | Lists the named racks, with their running machines, their copies and what's only there |

A machine that's cut off hears no news. So `settle` can exit with 1 behind a cut even when there's nothing to
copy, as it does here, where machine 1 can't hear that it has been moved:

    printf 'join 3\nsettle\ncut 1\nmove 1 rack a\nsettle\n' | tmp/main --patience 40

      tick  machines  groups  fatal  temporary  peak  partners  fragile   lost   copied  step
         0         3       1      0          0     0         0        0      0        0  join 3
        30         3       1      0          0     0         0        0      0        0  settle
        30         3       1      0          0     0         0        0      0        0  cut 1
        30         3       1      0          0     0         0        0      0        0  move 1 rack a
        70         3       1      0          0     0         0        0      0        0  settle
    copysets: line 5: not settled after 40 ticks; heal any cut, or raise --patience

A block that would start on a cut-off machine starts on the lowest-numbered member of its group that isn't
cut off. A cut never changes the choice of group. So if all three members are cut off, the block starts
beyond the cut anyway, and stays on that one disk until a `heal`.

## Surviving a rack's failure
A group's three machines are always in three different racks. Such a trio is *allowed*, and a machine that
joins without a rack counts as a rack of its own. With only two racks there are no groups, so writes are
refused and blocks wait. A rack's name is made of ASCII letters, digits and hyphens. It can't begin with a
hyphen, and case matters.

    tmp/main examples/racks.txt --room 300

      tick  machines  groups  fatal  temporary  peak  partners  fragile   lost   copied  step
         0        10       0      0          0     0         0        0      0        0  join 10 rack a
         0        20       0      0          0     0         0        0      0        0  join 10 rack b
         0        30      20      0          0     0         0        0      0        0  join 10 rack c
         0        40      27      0          0     0         0        0      0        0  join 10 rack d
         0        50      34      0          0     0         0        0      0        0  join 10 rack e
         0        60      40      0          0     0         0        0      0        0  join 10 rack f
         0        60      40      0          0     0         0     8400      0        0  write 8400
       403        60      40     40          0    40       3-4        0      0    16800  settle

    rack  machines  copies  only here
    a     10        4200    0
    b     10        4200    0
    c     10        4200    0
    d     10        4200    0
    e     10        4200    0
    f     10        4200    0

      tick  machines  groups  fatal  temporary  peak  partners  fragile   lost   copied  step
       403        50      28     20          0    40       2-4     4200      0    16800  fail rack a
      1098        50      28     28          0   112       2-4        0      0    26820  settle

    Fatal trios: 28 of 19600 possible, and 112 at the peak.
    With the same blocks scattered at random: about 6832.

Nothing is lost here, but after a plain `join 60` the same ten machines would take 840 blocks with them.
`only here` counts the blocks with a copy in that rack and on no disk outside it. It's above 0 just after a
write, for example, until the new blocks have been copied. Once a rack has been named, `show machines` gives
each machine's rack too.

Seats are as even as the racks allow. With just three racks each has a machine in every group, so a small
rack's machines may sit in many more groups than `--seats`.

## Moving a machine to another rack
`move 1 rack g` takes no time, and machine 1 keeps its number, its copies, its groups and its side of any
cut. In the six racks above, it needs no copying. If a move makes room for waiting blocks, they're repaired
at once. Otherwise it forms no groups, and leaves the seats for `rebalance` to even out. The rack that the
machine left is still listed.

A move mustn't let two racks destroy a block. A serving machine can always move to a new rack, but other
moves are refused in these cases:

| The move would | What to do |
|-|-|
| Put two of a group's machines in one rack | Choose another rack, or retire the machine and join a new one |
| Leave a block in two racks that has been in three | Choose another rack, or `settle` once the block has a group |
| Bring together machines that a node with old news may count on when it drops a copy | `heal` any cut, and `settle` |

A failed machine's copy counts among a block's racks until the block is *restored*, which is when a `run` or
a `settle` ends with it on running machines in three racks. That's so even if the block never left three
racks, as it may not if it had four copies. So a move straight after a failure can leave a block's remaining
copies in two racks, where the failed one was in a third.

## What you can rely on
These are proved for any number of machines and blocks, whatever the network loses, repeats or delays.

1. **The count is exact.** The number of fatal trios is the number of distinct sets of machines that hold a
   block with exactly three copies, going by what's on the running machines' disks. The peak takes in that
   count after every command and every packet, and never falls during a step.
2. **A block that has had three copies is lost only if three of its holders fail.** A node drops a copy only
   if it's outside the block's group, as far as it has heard, and all three members have confirmed theirs.
3. **A block that has been in three racks is lost only if machines in three racks fail,** even if it changes
   groups or machines are moved. Once a `settle` ends with it on running machines in three racks, those
   failures all have to come after the `settle`. No group has two machines in one rack.
4. **Failing a rack loses exactly as many blocks as its `only here`,** at the moment that it fails.
5. **No block is forgotten.** Each one has a group of serving machines, is waiting, or has been written off
   because it has no copy on a disk or in the mail. Once the cluster has settled, each surviving block is on
   just the three machines of its group, unless it's waiting.
6. **A repair uses a group with room before it creates one.** This is proved of the rules for groups. That
   each command applies the right rule, and no other, is only tested.

The failures in 2 and 3 needn't come at once. A node may drop a copy, even the last one, on the word of
machines that have since failed, and NOTES.md has an example. A new block has just one copy at first, so 2
and 3 don't cover it until it has been copied.

Some smaller things are proved too.

- A machine's partners are just the others that hold one of its blocks.
- A new block starts on a member of its group, which is cut off only if all three are.
- A refused `write`, `fail`, `retire`, `move` or command on racks changes nothing. `fail` and `retire` are
  refused just when a machine is unknown or has failed, or has already been told to retire in the case of
  `retire`. `fail rack` is refused just when one of its racks has no running machine.
- A move changes one machine's rack, and touches no disk, no mail and no cut. Nothing else changes a
  machine's rack, and a move to its own rack changes nothing. Once every node has heard the news, a serving
  machine's move is refused only if it would leave a group, or a block that has been in three racks, in
  fewer than three.
- Nodes that have heard the same news agree on every group, and on where each block belongs.
- By the rules for groups, as in 6, a move changes no group unless blocks were waiting. With the same
  exception, a join never raises the number of groups above machines × seats ÷ 3, rounded up.
- A block waits only if all groups are full and no other allowed trio could be formed, though that rests on a
  count of allowed trios that's only tested.

The proofs stop at the numbers that the cluster holds, and don't cover what's printed. They're about calls
that return, so they don't rule out a panic or an endless loop. That's also why `stet prove` lists
`Layout.after`, `Layout.spare_room` and `Racks.allowed_trios` under Assumed.

## What's only tested
**It isn't proved that the cluster ever settles.** Tests put it through random stories of failures, cuts and
moves, and compare it with the disks after every packet. They check that it settles once the network lets
messages through, that no disk changes after that, and that each copy has the right contents.

These are only tested as well:

- Tests check which machines form a group, which group a block gets and which member it starts on. They also
  check that seats and blocks are evened out, how many groups a departure makes or a join makes for waiting
  blocks, and how much room is left for a write.
- Tests check that a command on racks does what naming their machines would, which moves are allowed while
  some node is behind on the news, and which message a refusal gives.
- Tests cover reading the script, the network's faults, the resetting of the peak between steps, and all that's
  printed.
- The scripts in test/ check that large runs stay quick.

A few rules are checked as the program runs, and a slip in one would stop it with a panic. An accepted write
has to find room, a new group can't be one already, and no group can get more blocks than its room. Equal
racks with uneven seats have to have a seat to hand over, and a move that a node hears of can't put two of a
group's machines in one rack.

## How large a cluster it can run
A run with a failure and a join took about 1 s and 60 MB for 300 machines and 60,000 blocks, and about 25 s
and 0.5 GB for ten times each. Placing a block looks at every group, so with `--room 1` the time grows with
the square of the blocks. On 300 machines, 20,000 blocks took 2 s, and 100,000 took about 35 s.

## Finding your way in the code
The operator announces only what happened (src/operator.stet), and the groups follow from that news by fixed
rules (src/layout.stet). Nodes that have heard the same news reach the same layout, so the simulation lets
them share one (src/view.stet). A node offers each block that it holds to the block's group, and drops a copy
that it shouldn't have once all three members have confirmed theirs (src/node.stet). An observer counts
what's on the disks (src/census.stet).

src/cluster.stet puts those together, and lists its parts. One of them, src/cluster/safety.stet, has the
argument that drops are safe. The random stories and their audit are in src/cluster.tests, and the tests of
the whole command are in src/main.tests and src/end_to_end/. NOTES.md has the rules that must always hold,
and the finer ones that this page leaves out. To check a change, run these:

    stet prove --thorough
    stet test --thorough --scripts
