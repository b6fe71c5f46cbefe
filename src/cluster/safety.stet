part of cluster

// The terms for the claim that the cluster never drops a block below three copies. None of this is
// built.
//
// A confirmation is a promise: its sender has a copy, and won't drop it until it hears of a later
// version. So take the highest version at which anyone has dropped a block. The three members at
// that version all promised, and none has dropped its copy since, as that would have taken a higher
// version still. This needs no agreement between nodes, and no limit on how late a letter may be.
//
// Those three were a group, so they were in three racks. A move may since have brought two of them
// together, but not while anyone could still drop that block at a lower version.
//
// A failed copy stops counting only when the block is in three racks without it, and counts again
// only if a drop needs it. Once everyone has heard of a failure, no drop can.
//
// A name that ends in `with_failed` counts those failed copies. One that says `live` counts only
// the copies on running machines.

// The machine had a copy when it failed, whether or not that still counts.
spec fn Cluster.failed_with(self, machine: Machine, block: Block) -> Bool {
  @last_disks.get(machine) is some(disk) and disk.has(block)
}

spec fn Cluster.counts_failed_copy(self, machine: Machine, block: Block) -> Bool {
  @failed_copies.get(block) is some(machines) and machines.has(machine)
}

// The machine has a live copy, or a failed one that still counts.
spec fn Cluster.has_kept(self, machine: Machine, block: Block) -> Bool {
  (@nodes.get(machine) is some(node) and node.disk.has(block))
    or @counts_failed_copy(machine, block)
}

spec fn Cluster.has_three_copies_with_failed(self, block: Block) -> Bool {
  any trio: Trio {
    @has_kept(trio.low, block) and @has_kept(trio.middle, block) and @has_kept(trio.high, block)
  }
}

// Counting the failed copies that haven't been replaced, any block that has lost a copy still has
// three, and so does any block that had three.
spec fn Cluster.is_safe_since(self, earlier: Cluster) -> Bool {
  every block: Block {
    @has_three_copies_with_failed(block)
      or (not earlier.has_three_copies_with_failed(block) and every machine: Machine {
        @has_kept(machine, block) or not earlier.has_kept(machine, block)
      })
  }
}

spec fn Cluster.has_three_racks_with_failed(self, block: Block) -> Bool {
  @would_have_three_racks_with_failed(block, @operator.layout.racks)
}

spec fn Cluster.would_have_three_racks_with_failed(self, block: Block, racks: Racks) -> Bool {
  any trio: Trio {
    racks.allows(trio)
      and @has_kept(trio.low, block)
      and @has_kept(trio.middle, block)
      and @has_kept(trio.high, block)
  }
}

// The same goes for copies in three different racks.
spec fn Cluster.keeps_three_racks_since(self, earlier: Cluster) -> Bool {
  every block: Block {
    @has_three_racks_with_failed(block)
      or (not earlier.has_three_racks_with_failed(block) and every machine: Machine {
        @has_kept(machine, block) or not earlier.has_kept(machine, block)
      })
  }
}

// The machine has failed, and will never again count among the block's racks.
spec fn Cluster.is_past(self, machine: Machine, block: Block) -> Bool {
  @known_failures.has(machine) and not @counts_failed_copy(machine, block)
}

spec fn Cluster.leaves_failures_behind(self, earlier: Cluster) -> Bool {
  every machine: Machine, block: Block {
    @is_past(machine, block) or not earlier.is_past(machine, block)
  }
}

// The block is on running machines in three racks.
spec fn Cluster.has_three_live_racks(self, block: Block) -> Bool {
  any trio: Trio {
    @operator.layout.racks.allows(trio)
      and @census.holds(trio.low, block)
      and @census.holds(trio.middle, block)
      and @census.holds(trio.high, block)
  }
}

// No failed copy counts for a block with live copies in three racks, and if all have heard the
// news, none ever will.
pub spec fn Cluster.has_noted_restored_blocks(self) -> Bool {
  (every machine: Machine, block: Block {
    not (@has_three_live_racks(block) and @counts_failed_copy(machine, block))
  })
    and if @has_no_news() {
      every machine in @failed { @known_failures.has(machine) }
    }
}

spec fn Cluster.keeps_promise(self, machine: Machine, block: Block, version: Int) -> Bool {
  (@nodes.get(machine) is some(node) and node.keeps(block, version)) or @failed_with(machine, block)
}

// A confirmation is still true, unless the block has been dropped at a higher version.
spec fn Cluster.can_trust(self, machine: Machine, block: Block, version: Int) -> Bool {
  @keeps_promise(machine, block, version)
    or (@highest_drop.get(block) is some(home) and home.version > version)
}

spec fn Cluster.keeps_trust_since(self, earlier: Cluster) -> Bool {
  every machine: Machine, block: Block, version: Int {
    @can_trust(machine, block, version) or not earlier.can_trust(machine, block, version)
  }
}

// The only promises that have been broken are this machine's, for lower versions of this block.
spec fn Cluster.breaks_only(self, earlier: Cluster, dropper: Machine, dropped: Block?) -> Bool {
  every machine: Machine, block: Block, version: Int {
    if earlier.keeps_promise(machine, block, version)
        and not @keeps_promise(machine, block, version) {
      machine == dropper and block == dropped and @nodes[dropper].home(block).version > version
    }
  }
}

// Every copy that counted still does, apart from those of the block that was dropped, if any.
spec fn Cluster.keeps_copies_since(self, earlier: Cluster, dropped: Block?) -> Bool {
  every machine: Machine, block: Block {
    @has_kept(machine, block) or not earlier.has_kept(machine, block) or block == dropped
  }
}

spec fn Cluster.can_trust_letter(self, letter: Letter) -> Bool {
  if letter.message is :confirm(version) { @can_trust(letter.from, letter.block, version) }
}

spec fn Cluster.can_trust_mail(self) -> Bool {
  every letter: Letter {
    not @network.carries(:letter(letter)) or @can_trust_letter(letter)
  }
}

spec fn Cluster.can_trust_receipts(self) -> Bool {
  every holder: Machine, block: Block, receipt: Receipt {
    if @nodes.get(holder) is some(node) and node.has_receipt(block, receipt) {
      @can_trust(receipt.from, block, receipt.version)
    }
  }
}

// The harm, in the numbers that the operator sees: only failures take a block below three copies,
// and each failure takes one at most.
pub proof fn only_failures_cost_copies(cluster: Cluster, block: Block) {
  claim if cluster.has_three_copies_with_failed(block) {
    (cluster.census.holders.get(block)?.size else 0) + cluster.failed.size >= 3
  }
}

pub proof fn three_holders_are_three_copies(cluster: Cluster, block: Block) {
  claim if cluster.census.holders.get(block) is some(machines) and machines.size >= 3 {
    cluster.has_three_copies_with_failed(block)
  }

  if cluster.census.holders.get(block) is some(machines) and machines.size >= 3 {
    spec trio = Trio(machines[0], machines[1], machines[2])
    prove cluster.census.holds(trio.low, block)
      and cluster.census.holds(trio.middle, block)
      and cluster.census.holds(trio.high, block)
  }
}

// The harm again: a block that has had copies in three racks is on some disk, unless machines in
// three different racks have failed.
pub proof fn only_three_racks_lose_a_block(cluster: Cluster, block: Block) {
  claim if cluster.has_three_racks_with_failed(block) and cluster.census.unheld.has(block) {
    any trio: Trio {
      cluster.operator.layout.racks.allows(trio)
        and cluster.failed.has(trio.low)
        and cluster.failed.has(trio.middle)
        and cluster.failed.has(trio.high)
    }
  }
}

// And once a `settle` ends with a block in three racks, those three have to fail after that. Every
// method keeps both relations between `later` and `settled`, and so does any series of them.
pub proof fn only_later_failures_lose_a_block(settled: Cluster, later: Cluster, block: Block) {
  claim if settled.is_settled()
      and settled.has_noted_restored_blocks()
      and settled.has_three_live_racks(block)
      and later.keeps_three_racks_since(settled)
      and later.leaves_failures_behind(settled)
      and later.census.unheld.has(block) {
    any trio: Trio {
      later.operator.layout.racks.allows(trio)
        and later.has_failed_since(trio.low, settled)
        and later.has_failed_since(trio.middle, settled)
        and later.has_failed_since(trio.high, settled)
    }
  }

  if settled.is_settled()
      and settled.has_noted_restored_blocks()
      and settled.has_three_live_racks(block) {
    prove settled.has_three_racks_with_failed(block)
    prove every machine in settled.failed { settled.is_past(machine, block) }
    if later.leaves_failures_behind(settled) and later.census.unheld.has(block) {
      prove every machine: Machine {
        if later.has_kept(machine, block) { later.has_failed_since(machine, settled) }
      }
    }
  }
}

spec fn Cluster.has_failed_since(self, machine: Machine, earlier: Cluster) -> Bool {
  @failed.has(machine) and not earlier.failed.has(machine)
}

pub proof fn holders_in_three_racks_count(cluster: Cluster, block: Block, trio: Trio) {
  claim if cluster.operator.layout.racks.allows(trio)
      and every machine in trio.members() { cluster.census.holds(machine, block) } {
    cluster.has_three_racks_with_failed(block)
  }
}
