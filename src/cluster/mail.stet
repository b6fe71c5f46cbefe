part of cluster

// What happens when a packet arrives.

// Returns false if nothing more arrives in this tick.
fn Cluster.deliver_next(edit self) -> Bool {
  // The operator's own news is always safe to act on.
  prove every block: Block {
    @can_drop_for(block, @home_after(@operator.changes.size, block))
  } by {
    latest_news_is_safe(self, block)
  }

  match @network.next_arrival(@now) else return false {
    :letter(letter) => @deliver_letter(letter)
    :poll(from, heard) => if heard < @operator.changes.size {
      @network.send(:news(from, heard, @operator.changes[heard..]), @now)
    }
    :news(to, first, changes) => {
      prove (old @network).carries_news(to, first + changes.size)
      @deliver_news(to, first, changes)
    }
  }

  true
}

fn Cluster.deliver_letter(edit self, letter: Letter) {
  proved require not (letter.message is :contents(_) and @operator.written_off.has(letter.block))
  proved require @can_trust_letter(letter)

  edit node = @nodes.get(letter.to) else return
  answer = node.receive(letter, @now)
  is_held = node.disk.has(letter.block)
  is_dropped = @census.holds(letter.to, letter.block) and not is_held

  // A drop rests on three confirmations.
  proof if is_dropped {
    spec home = node.home(letter.block)
    prove every member: Machine {
      if (old @nodes)[letter.to].has_receipt(letter.block, Receipt {
        from: member,
        version: home.version,
      }) {
        (old self).can_trust(member, letter.block, home.version)
      }
    }

    prove home.group is some(group)
      and not group.has(letter.to)
      and (old self).can_trust(group.low, letter.block, home.version)
      and (old self).can_trust(group.middle, letter.block, home.version)
      and (old self).can_trust(group.high, letter.block, home.version)
  }

  if is_dropped {
    record_drop(edit @highest_drop, letter.block, node.home(letter.block))
  }

  proof {
    replay_raises_versions(@settings.policy, @operator.changes, node.view.heard)
    prove node.home(letter.block).version <= @operator.layout.placement.home(letter.block).version
    prove every block: Block {
      if @highest_drop.get(block) is some(home) {
        home.version <= @operator.layout.placement.home(block).version
      }
    }

    // The only promises that a drop breaks are for lower versions of that block.
    prove every machine: Machine, block: Block, version: Int {
      if (old self).keeps_promise(machine, block, version)
          and not @keeps_promise(machine, block, version) {
        machine == letter.to
          and block == letter.block
          and not is_held
          and @census.holds(machine, block)
          and node.home(block).version > version
      }
    }

    // That drop is on record, so whatever could be trusted still can be.
    prove every machine: Machine, block: Block, version: Int {
      @can_trust(machine, block, version) or not (old self).can_trust(machine, block, version)
    }

    // The drop was a safe one, so those that it overtakes still are.
    prove if is_dropped {
      (old self).is_outsider(letter.to, letter.block)
        and (old self).can_drop_for(letter.block, node.home(letter.block))
    }

    prove every block: Block, home: Home {
      @can_drop_for(block, home) or not (old self).can_drop_for(block, home)
    }

    prove every holder: Machine, block: Block {
      if @is_outsider(holder, block) {
        (old self).is_outsider(holder, block)
          and @nodes[holder].home(block) == (old @nodes)[holder].home(block)
      }
    }

    // So the highest drop, which is this one or has overtaken it, was for a group in three racks.
    prove if is_dropped {
      @highest_drop.get(letter.block) is some(drop)
        and drop.group is some(group)
        and can_count_on(group, @operator.layout.racks, @known_failures)
    } by {
      highest_drop_is_safe(old self, letter.block, node.home(letter.block))
    }
  }

  if is_held and not @census.holds(letter.to, letter.block) { @copied += 1 }
  @census.record(letter.to, letter.block, is_held)
  @peak = max(@peak, @census.fatal_count())

  if answer is some(message) {
    @network.send(
      :letter(Letter { from: letter.to, to: letter.from, block: letter.block, message }),
      @now,
    )
  }

  prove every machine: Machine, block: Block {
    @has_kept(machine, block)
      or not (old self).has_kept(machine, block)
      or (is_dropped and block == letter.block)
  }

  if is_dropped { @recall_failed_copies(letter.block) }

  prove every machine: Machine, block: Block {
    @has_kept(machine, block)
      or not (old self).has_kept(machine, block)
      or (block == letter.block and @has_three_racks_with_failed(block))
  }
}

fn Cluster.deliver_news(edit self, to: Machine, first: Size, changes: [Change]) {
  spec end = first + changes.size
  proved require is_excerpt(first, changes, @operator.changes)
  proved require if @nodes.get(to) is some(node) and node.view.heard < end {
    every block: Block { @can_drop_for(block, @home_after(end, block)) }
  }

  if not (@nodes.get(to) is some(node) and node.view.needs(first, first + changes.size)) { return }
  view = @view_after(@nodes[to].view, first, changes)
  @nodes[to].adopt(view, @now)
  prove every block: Block { @nodes[to].home(block) == @home_after(end, block) }
}

// The view that `start` comes to when it hears this news. Every node would work out the same
// layouts, and the simulation has just one processor for them all. So this goes on from the latest
// view that any node has reached on the way, which changes nothing but the time taken.
fn Cluster.view_after(self, take start: View, first: Size, changes: [Change]) -> View {
  proved require start.is_from(@settings.policy, @operator.changes)
  proved require is_excerpt(first, changes, @operator.changes)
  proved require first <= start.heard < first + changes.size
  claim result.heard == first + changes.size and result.is_from(@settings.policy, @operator.changes)
  claim result.layout.placement.follows(start.layout.placement)

  spec heard = start.heard
  var view = start
  for _, node in @nodes {
    if view.heard < node.view.heard <= first + changes.size { view = node.view }
  }

  proof replay_raises_versions(@settings.policy, @operator.changes[..view.heard], heard)
  view.hear(first, changes)
  view
}
