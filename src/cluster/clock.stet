part of cluster

// The passing of time, a tick at a time, and when there's no more to wait for.

pub fn Cluster.tick(edit self) {
  @begin_tick()
  while @deliver_next() {}
  @end_tick()
}

// Lets each node make its offers, and in its turn ask the operator for news.
fn Cluster.begin_tick(edit self) {
  @now += 1
  for id in @nodes.keys() {
    if (@now + id) % @timeout() == 0 { @network.send(:poll(id, @nodes[id].view.heard), @now) }
    for offer in @nodes[id].tick(@now) { @network.send(:letter(offer), @now) }
  }
}

// A block's last copy can vanish with no command, in the mail or by a drop on the word of machines
// that have since failed.
fn Cluster.end_tick(edit self) {
  claim @keeps_room_for_survivors()

  @stop_retired()
  @operator.write_off_lost(@census, @network)
}

fn Cluster.stop_retired(edit self) {
  @nodes.retain((id, node) => {
    not (node.disk.is_empty()
      and node.view.heard == @operator.changes.size
      and not @operator.layout.members.has(id))
  })
}

// Long enough for an offer, a request, the contents and a confirmation.
fn Cluster.timeout(self) -> Size { 4 * Int(@settings.faults.delay) + 1 }

// Whether no disk will change again until the operator does something.
pub fn Cluster.is_settled(self) -> Bool {
  // Each block that survives is then on just the three machines of its group, unless it's waiting.
  claim if result {
    every holder: Machine, block: Block {
      if @census.holds(holder, block) { @is_in_place(block) or @operator.layout.is_waiting(block) }
    }
  }

  proof if @is_quiet() {
    prove every holder: Machine, block: Block {
      if @census.holds(holder, block) { @is_in_place(block) or @operator.layout.is_waiting(block) }
    } by {
      quiet_means_in_place(self, holder, block)
    }
  }

  @nodes.all((_, node) => node.view.heard == @operator.changes.size and node.is_idle())
    and @network.copies_in_flight().is_empty()
}

// The block has a group, and its holders are that group's members and no others.
spec fn Cluster.is_in_place(self, block: Block) -> Bool {
  @operator.layout.placement.home(block).group is some(group)
    and every machine: Machine { @census.holds(machine, block) == group.has(machine) }
}

spec fn Cluster.is_quiet(self) -> Bool {
  every _, node in @nodes { node.view.heard == @operator.changes.size and node.is_idle() }
}

// An idle holder is a member, with confirmations from the other two. Those are still true, since
// there's no higher version, and members haven't failed.
proof fn quiet_means_in_place(cluster: Cluster, holder: Machine, block: Block) {
  require cluster.is_quiet()
  claim if cluster.census.holds(holder, block) {
    cluster.is_in_place(block) or cluster.operator.layout.is_waiting(block)
  }

  spec home = cluster.operator.layout.placement.home(block)
  prove every _, node in cluster.nodes {
    identical(node.view.layout.value, cluster.operator.layout)
  }

  if cluster.census.holds(holder, block) {
    if home.group is some(group) {
      prove every machine: Machine {
        not cluster.census.holds(machine, block) or group.has(machine)
      }

      prove cluster.operator.layout.placement.loads.has(group)
      prove cluster.nodes.has(group.low)
        and cluster.nodes.has(group.middle)
        and cluster.nodes.has(group.high)
      prove cluster.nodes[holder].is_confirmed(block)

      // Each of the others has confirmed, and no drop can have overtaken that.
      prove every member in group.members() {
        member == holder or cluster.can_trust(member, block, home.version)
      }

      prove cluster.census.holds(group.low, block)
      prove cluster.census.holds(group.middle, block)
      prove cluster.census.holds(group.high, block)
    } else {
      prove not cluster.operator.written_off.has(block)
      prove cluster.operator.layout.is_waiting(block)
    }
  }
}
