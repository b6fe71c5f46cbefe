part of cluster

// The record of drops, and the terms for saying that a drop is safe. For each block, the record has
// the home with the highest version that a copy was dropped for. That home's group all promised to
// keep their copies, which is what safety.stet's argument rests on.

fn record_drop(edit highest: Map<Block, Home>, block: Block, home: Home) {
  claim every each: Block {
    highest.get(each)
      == if each != block
          or ((old highest).get(each) is some(earlier) and earlier.version > home.version) {
            (old highest).get(each)
          } else {
            home
          }
  }

  if highest.get(block) is some(earlier) and earlier.version > home.version { return }
  highest[block] = home
}

// Every drop since `earlier` is on record.
spec fn Cluster.records_drops_since(self, earlier: Cluster) -> Bool {
  every block: Block {
    @highest_drop.has(block)
      or (not earlier.highest_drop.has(block) and every machine: Machine {
        @has_kept(machine, block)
          or @failed_with(machine, block)
          or not earlier.has_kept(machine, block)
      })
  }
}

spec fn Cluster.backs_every_drop(self) -> Bool {
  every block: Block {
    if @highest_drop.get(block) is some(home) {
      home.group is some(group)
        and @keeps_promise(group.low, block, home.version)
        and @keeps_promise(group.middle, block, home.version)
        and @keeps_promise(group.high, block, home.version)
    }
  }
}

// A drop for this home would leave the block in three racks: those of its group, or else those of
// the highest drop, if that has overtaken it.
spec fn is_safe_drop(home: Home, highest: Home?, racks: Racks, known: SpecSet<Machine>) -> Bool {
  opaque
  if home.group is some(group) {
    can_count_on(group, racks, known)
      and if highest is some(drop) and drop.version > home.version {
        drop.group is some(later) and can_count_on(later, racks, known)
      }
  }
}

// The group is in three racks, and none of it is among the failures that everyone knows of.
spec fn can_count_on(group: Trio, racks: Racks, known: SpecSet<Machine>) -> Bool {
  racks.allows(group)
    and not (known.has(group.low) or known.has(group.middle) or known.has(group.high))
}

spec fn Cluster.can_drop_for(self, block: Block, home: Home) -> Bool {
  is_safe_drop(home, @highest_drop.get(block), @operator.layout.racks, @known_failures)
}

// The machine holds a block that, as far as it has heard, doesn't belong there.
spec fn Cluster.is_outsider(self, machine: Machine, block: Block) -> Bool {
  @nodes.get(machine) is some(node) and node.disk.has(block) and not node.belongs_here(block)
}

spec fn Cluster.nodes_drop_safely(self) -> Bool {
  every holder: Machine, block: Block {
    if @is_outsider(holder, block) { @can_drop_for(block, @nodes[holder].home(block)) }
  }
}

// Any drop that was safe still is, and no node has come to want another.
spec fn Cluster.risks_no_drop_since(self, earlier: Cluster) -> Bool {
  (every block: Block, home: Home {
    @can_drop_for(block, home) or not earlier.can_drop_for(block, home)
  })
    and every holder: Machine, block: Block {
      if @is_outsider(holder, block) {
        earlier.is_outsider(holder, block)
          and @nodes[holder].home(block) == earlier.nodes[holder].home(block)
      }
    }
}

// The block's home for a node that has heard this many changes.
spec fn home_after(policy: Policy, changes: [Change], heard: Int, block: Block) -> Home {
  opaque
  if 0 <= heard <= changes.size and replay(policy, changes[..heard]) is some(layout) {
    layout.placement.home(block)
  } else {
    Home {}
  }
}

spec fn Cluster.home_after(self, heard: Int, block: Block) -> Home {
  home_after(@settings.policy, @operator.changes, heard, block)
}

// News in the mail would bring this machine up to `end` changes, which is more than it has heard.
spec fn Cluster.awaits(self, machine: Machine, end: Int) -> Bool {
  @network.carries_news(machine, end)
    and @nodes.get(machine) is some(node)
    and node.view.heard < end
}

spec fn Cluster.mail_drops_safely(self) -> Bool {
  every machine: Machine, end: Int, block: Block {
    if @awaits(machine, end) { @can_drop_for(block, @home_after(end, block)) }
  }
}

// Every announcement cites this. It only adds to the history, so the news that's already in the
// mail leads where it did.
proof fn sent_news_stands(before: Cluster, changes: [Change]) {
  spec earlier = before.operator.changes

  require earlier.size <= changes.size and identical(changes[..earlier.size], earlier)

  claim every machine: Machine, end: Int {
    if before.network.carries_news(machine, end) {
      machine <= before.joined and end <= earlier.size
    }
  }

  claim every end: Int, block: Block {
    if end <= earlier.size {
      home_after(before.settings.policy, changes, end, block) == before.home_after(end, block)
    }
  }
}

proof fn latest_news_is_safe(cluster: Cluster, block: Block) {
  claim cluster.can_drop_for(block, cluster.home_after(cluster.operator.changes.size, block))

  spec placement = cluster.operator.layout.placement
  prove if placement.home(block).group is some(group) { placement.loads.has(group) }
}

// What a drop rests on, when the letter brings an outsider the last of its three confirmations.
proof fn drop_is_backed(before: Cluster, letter: Letter, home: Home) {
  require before.can_trust_letter(letter)
  require before.nodes.get(letter.to) is some(node)
    and node.disk.has(letter.block)
    and node.home(letter.block) == home
    and home.group is some(group)
    and not group.has(letter.to)
    and every member in group.members() {
      node.has_receipt(letter.block, Receipt { from: member, version: home.version })
        or (letter.from == member and letter.message == :confirm(home.version))
    }

  // Each member's confirmation is still true, unless a later drop has overtaken it.
  claim home.group is some(group)
    and before.can_trust(group.low, letter.block, home.version)
    and before.can_trust(group.middle, letter.block, home.version)
    and before.can_trust(group.high, letter.block, home.version)

  // The node's news is no later than the operator's.
  claim home.version <= before.operator.layout.placement.home(letter.block).version

  // Both this drop and any that has overtaken it are for a group in three racks.
  claim home.group is some(group)
    and can_count_on(group, before.operator.layout.racks, before.known_failures)
  claim if before.highest_drop.get(letter.block) is some(drop) and drop.version > home.version {
    drop.group is some(later)
      and can_count_on(later, before.operator.layout.racks, before.known_failures)
  }

  claim before.can_drop_for(letter.block, home)

  replay_raises_versions(
    before.settings.policy,
    before.operator.changes,
    before.nodes[letter.to].view.heard,
  )
  prove before.is_outsider(letter.to, letter.block)
  prove before.can_drop_for(letter.block, home)
}
