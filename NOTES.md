# Notes

## Open questions about the spec
- **Does a block with one or two copies make trios fatal?** Any trio that includes its holders would
  destroy it, but the spec counts only blocks with three copies. So the count leaves such blocks out,
  and they're shown beside it as *fragile*. The count can fall just after a failure, when the data is
  in most danger.
- **What is a group's "room"?** It's taken to be a number of blocks, the same for every group. So if
  the other groups can take all of a broken group's blocks, that group isn't mended, and its survivors
  have fewer partners until the next `join` or `rebalance`.
- **Who says that a machine has failed?** The operator does, and is never wrong. A failed machine
  never returns. One that's only cut off keeps its copies and its place in its groups.

## Rules that must always hold
1. The number of fatal trios that I'm shown is exactly the number of distinct holder sets among blocks
   with three copies, even in the middle of a move.
2. A repair never creates a group while an existing group has room.
3. An old copy is never dropped until its replacement is confirmed, whatever the network loses,
   repeats or delays. So a block that once had three copies is lost only if three of its holders fail.
4. No group is given more blocks than it has room for, and newcomers never raise the number of groups
   above what I asked for.
5. Once the network lets messages through, every surviving block that there's room for ends up on
   exactly the three machines of one group.
