part of cluster

// Which failed copies count among a block's racks. Each counts until its block has been repaired,
// which is when a `run` or a `settle` ends with the block on running machines in three racks.

fn add_failed_copies(edit copies: Map<Block, List<Machine>>, machine: Machine, blocks: [Block]) {
  for block in blocks { copies.get_or_insert(block, []).push_unique(machine) }
}

// Forgets the failed copies of every block that's in three racks again.
pub fn Cluster.note_repairs(edit self) {
  @failed_copies.retain((block, _) => {
    holders = @census.holders[block]
    holders.size < 3 or not @operator.layout.racks.span_three(holders)
  })
}

// A node that hasn't heard of a failure may drop its copy on that machine's word. If the block then
// isn't in three racks, it was never truly repaired, and the copies that the drop counted on count
// again.
fn Cluster.recall_failed_copies(edit self, block: Block) {
  group = @highest_drop[block].group else panic("a drop is for a group")
  failed = group.members().filter(member => @failed.has(member))
  if failed.is_empty() or @operator.layout.racks.span_three(@keepers(block)) { return }
  for machine in failed { add_failed_copies(edit @failed_copies, machine, [block]) }
}

// The machines that have a copy, and those whose failed copies still count.
fn Cluster.keepers(self, block: Block) -> List<Machine> {
  claim every machine: Machine { result.has(machine) == @has_kept(machine, block) }

  @census.holders[block] + (@failed_copies.get(block) else [])
}
