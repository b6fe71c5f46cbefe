part of cluster

// Which failed copies count among a block's racks. Each counts until its block has been restored,
// which is when a `run` or a `settle` ends with the block on running machines in three racks. That
// isn't the same as a repair in layout.stet, which only gives the block a group.

fn add_failed_copies(edit copies: Map<Block, List<Machine>>, machine: Machine, blocks: [Block]) {
  claim every other: Machine, block: Block {
    (copies.get(block) is some(machines) and machines.has(other))
      == ((other == machine and blocks.has(block))
        or ((old copies).get(block) is some(earlier) and earlier.has(other)))
  }

  for block in blocks { copies.get_or_insert(block, []).push_unique(machine) }
}

// Forgets the failed copies of every block that's in three racks again.
pub fn Cluster.note_restored_blocks(edit self) {
  claim @has_noted_restored_blocks()

  // A failed copy goes on counting for any block that isn't.
  claim every machine: Machine, block: Block {
    @counts_failed_copy(machine, block)
      == ((old self).counts_failed_copy(machine, block) and not @has_three_live_racks(block))
  }

  damaged = @failed_copies.keys()
  for done, block in damaged {
    invariant every machine: Machine, each: Block {
      @counts_failed_copy(machine, each)
        == ((old self).counts_failed_copy(machine, each)
          and not (damaged[..done].has(each) and @has_three_live_racks(each)))
    }

    if live_copies_span_three_racks(block, @census, @operator.layout.racks) {
      @failed_copies.swap_remove(block)
    }
  }

  @known_failures =
    proof_only(if @has_no_news() { SpecSet.of(@failed.keys()) } else { @known_failures })

  // With no old news about, any drop is for one of today's groups, whose members are all running.
  proof if @has_no_news() {
    prove every block: Block { @can_drop_for(block, @operator.layout.placement.home(block)) } by {
      prove if @operator.layout.placement.home(block).group is some(group) {
        @operator.layout.placement.loads.has(group)
      }
    }

    prove every _, node in @nodes { identical(node.view.layout.value, @operator.layout) }
    prove every machine: Machine, end: Int { not @awaits(machine, end) }
  }
}

// This is asked of every block that has yet to be restored, and most of those have fewer than three
// copies.
fn live_copies_span_three_racks(block: Block, census: Census, racks: Racks) -> Bool {
  claim result == any trio: Trio {
    racks.allows(trio)
      and census.holds(trio.low, block)
      and census.holds(trio.middle, block)
      and census.holds(trio.high, block)
  }

  holders = census.holders[block]
  holders.size >= 3 and racks.span_three(holders)
}

// A node that hasn't heard of a failure may drop its copy on that machine's word. If the block then
// isn't in three racks, it was never truly restored, and the copies that the drop counted on count
// again.
fn Cluster.recall_failed_copies(edit self, block: Block) {
  proved require @highest_drop.get(block) is some(drop)
    and drop.group is some(trio)
    and can_count_on(trio, @operator.layout.racks, @known_failures)
  claim @has_three_racks_with_failed(block) and @has_three_copies_with_failed(block)
  claim every machine: Machine, each: Block {
    @has_kept(machine, each) or not (old self).has_kept(machine, each)
  }

  group = @highest_drop[block].group else panic("a drop is for a group")
  failed = group.members().filter(member => @failed.has(member))
  prove every member in group.members() { failed.has(member) or @has_kept(member, block) }
  if failed.is_empty() or @operator.layout.racks.span_three(@keepers(block)) { return }
  for done, machine in failed {
    invariant every other: Machine, each: Block {
      @counts_failed_copy(other, each)
        == ((old self).counts_failed_copy(other, each)
          or (each == block and failed[..done].has(other)))
    }

    add_failed_copies(edit @failed_copies, machine, [block])
  }

  prove @has_kept(group.low, block)
    and @has_kept(group.middle, block)
    and @has_kept(group.high, block)
}

// The machines that have a copy, and those whose failed copies still count.
fn Cluster.keepers(self, block: Block) -> List<Machine> {
  claim every machine: Machine { result.has(machine) == @has_kept(machine, block) }

  @census.holders[block] + (@failed_copies.get(block) else [])
}
