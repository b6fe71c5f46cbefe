# Notes

## Rules that must always hold
1. The number of fatal trios that's shown is exactly the number of distinct holder sets among blocks
   with three copies, even in the middle of a move.
2. A repair never creates a group while an existing group has room.
3. An old copy is never dropped until its replacement is confirmed, whatever the network loses,
   repeats or delays. So a block that once had three copies is lost only if three of its holders fail.
4. No group is given more blocks than it has room for. Newcomers never raise the number of groups above
   machines × seats ÷ 3, rounded up, unless waiting blocks need the room.
5. Once the network lets messages through, every surviving block that there's room for ends up on
   exactly the three machines of one group.
6. No block is forgotten. Each has a group of running machines, is waiting for room, or is written off.
   By the end of each command or tick, it's written off just when it has no copy on a disk or in the mail.
7. A block's version goes up whenever its group changes. Rule 3 rests on that.
8. A step's peak is the most fatal trios at any moment of it, so it never falls within the step.
9. No group ever has two machines in one rack. So once a block has had copies in three racks, it's lost
   only if machines in three different racks fail, even in the middle of a move. Once a `settle` ends with
   it in three racks, that takes failures after the `settle`, whatever failed before and whatever moves
   follow. A machine that joins without a rack is a rack of its own until it's moved, and a trio is
   *allowed* if it spans three racks.
10. A rack's `only here` is exactly how much the lost column would rise if that rack failed now.
11. After a join or a rebalance, no machine has a seat that it could hand to one with at least two
    fewer, making an allowed trio that isn't a group yet. If every serving rack has equally many serving
    machines, all their seats are within one of each other.
12. A `move` never destroys a copy, and a refused one changes nothing.
13. A new block never starts on a cut-off machine while its group has one that isn't.

## Other rules

### Groups
- A join forms groups until there are machines × seats ÷ 3, rounded up, or every allowed trio is one.
  Members are chosen greedily, so a pair may share two groups, and have fewer partners than two a seat.
- A write goes to the emptiest group. If all are full it forms another, whatever `--seats` says, and
  it's refused whole if even every allowed trio couldn't hold it.
- A repair prefers the group with room that shares the most members with the broken one, and then the
  oldest. If the other groups can take all of its blocks, the broken group isn't mended, and its survivors
  have fewer partners until the next `join` or `rebalance`. If all are full, the repair keeps those
  survivors and adds a stranger with few seats, from another rack.
- If a departure leaves no room in any allowed trio, the blocks wait with the copies they have. A retiring
  machine keeps running while it holds one, and `settle` doesn't wait for it.
- A block is never copied to a machine outside its group. So a waiting block stays on one machine while
  another is running, and a last copy in the mail is thrown away if its receiver has heard that it's no
  longer in the block's group.

### Failures and cuts
- The operator says that a machine has failed, and is never wrong. A failed machine never returns. One
  that's only cut off keeps its copies and its place in its groups.
- There's one cut at a time, so a second `cut` adds machines to the same far side.
- What a machine sent before it failed may still arrive. So a copy in the mail can bring back a block that
  was shown as lost, and a confirmation counts, in the mail or already received, until the holder hears of
  the failure. If a drop on that word takes the block out of three racks, the failed machine's copy counts
  among its racks again. The drop may even be of the last copy: with `--seats 1 --loss 0 --repeats 0
  --delay 1`, the steps `join 6`, `write 1`, `settle`, `retire 1 2 3`, `run 16` and `fail 4 5 6` show no
  fatal trio and nothing lost, and then `settle` loses the block.
- A block that's written off stays in the lost column, and takes up no room. That's news like any other,
  so `settle` waits until every node has heard it.

### Commands
- A command on whole racks acts on all of their machines in rising order, whatever the order of the
  names. It's refused whole at the first name that has never joined, or has no machine to act on.
- In deciding whether to refuse a `move`, copies on retiring machines count among a block's racks, and a
  block can be restored while it's waiting or hasn't reached its group. Old news refuses a move while a
  machine could drop a copy on news that it has or is about to get, and the move would bring together two
  of that block's holders, two of its group in that news, or two of a later group that it has been dropped
  for. This errs on the safe side, since the drop might never come, and a `heal` and a `settle` always end it.
- A refused step prints no row, and no heading for one.
- If three or more machines are serving in fewer than three racks, a refused write and the summary's
  line on waiting blocks advise joining machines in another rack.
- A few thousand machines are practical, and tens of thousands aren't. Counts in a script go up to
  4,294,967,295 and none is refused for its size, so a mistyped `join` can use up the memory.
