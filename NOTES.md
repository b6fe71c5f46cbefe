# Notes

## Open questions about the spec
- **Does a confirmation still count once its sender has failed?** It does, until the holder hears of
  the failure. So a block that has just outlived a failure can lose its last copy to a drop. With
  `--seats 1 --loss 0 --repeats 0 --delay 1`, the steps `join 6`, `write 1`, `settle`, `retire 1 2 3`,
  `run 16` and `fail 4 5 6` show no fatal trio and nothing lost, and then `settle` loses the block.
  Waiting before a drop would make that rarer and moves slower, and couldn't rule it out.
- **Should a block be copied to machines outside a group?** It isn't. So a waiting block stays on one
  machine while another is running, and a last copy in the mail is thrown away if its receiver has
  heard that it's no longer in the block's group. Such copies would save data, and add fatal trios.
- **Does a block with one or two copies make trios fatal?** Any trio that includes its holders would
  destroy it, but the spec counts only blocks with three copies. So the count leaves such blocks out,
  and they're shown beside it as *fragile*. The count can fall just after a failure, when the data is
  in most danger.
- **What is a group's "room"?** It's taken to be a number of blocks, the same for every group. So if
  the other groups can take all of a broken group's blocks, that group isn't mended, and its survivors
  have fewer partners until the next `join` or `rebalance`.
- **Who says that a machine has failed?** The operator does, and is never wrong. A failed machine
  never returns. One that's only cut off keeps its copies and its place in its groups.
- **How many machines are "several"?** Hundreds are practical and thousands aren't, as README.md shows,
  because each node works out the layout for itself. The simulation could work it out once for all of
  them. No count is refused for its size, so a mistyped `join` can use up the memory.

## Rules that must always hold
1. The number of fatal trios that I'm shown is exactly the number of distinct holder sets among blocks
   with three copies, even in the middle of a move.
2. A repair never creates a group while an existing group has room.
3. An old copy is never dropped until its replacement is confirmed, whatever the network loses,
   repeats or delays. So a block that once had three copies is lost only if three of its holders fail.
4. No group is given more blocks than it has room for. Newcomers never raise the number of groups above
   machines × seats ÷ 3, rounded up, unless waiting blocks need the room.
5. Once the network lets messages through, every surviving block that there's room for ends up on
   exactly the three machines of one group.
6. No block is forgotten. Each has a group of running machines, is waiting for room, or is written off,
   and it's written off just when it has no copy on a disk or in the mail.
7. A block's version goes up whenever its group changes. Rule 3 rests on that.
8. A step's peak is the most fatal trios at any moment of it, so it never falls within the step.

## Other rules
- A repair prefers the group with room that shares the most members with the broken one, and then the
  oldest. If all are full, it keeps the broken group's survivors and adds a stranger with few seats.
- A write goes to the emptiest group. If all are full it forms another, whatever `--seats` says, and
  it's refused whole if even every possible trio couldn't hold it.
- If a departure leaves no room in any possible trio, or fewer than three machines, the blocks wait
  with the copies they have. A retiring machine keeps running while it holds one, and `settle` doesn't
  wait for it.
- Members are chosen greedily, so a pair may share two groups, and have fewer partners than two a seat.
- A machine's packets may arrive after it has failed. So a copy in the mail can bring back a block that
  was shown as lost, and a confirmation in the mail can let an old copy go, just as if the failure had
  come after the drop.
- A block with no copy on a disk or in the mail is written off by the end of that command or tick. It
  stays in the lost column, and takes up no room. `settle` waits until every node has heard so.
- There's one cut at a time, so a second `cut` adds machines to the same far side. A client's write
  reaches its first holder even across a cut.
- Counts in a script go up to 4,294,967,295, as far as memory and time allow.
