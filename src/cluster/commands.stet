part of cluster

// The operator's commands, apart from `move`. None of them takes any time.

// Why the operator's command can't be carried out. A refused command changes nothing.
pub type Refusal =
  | no_room(spare: i128)
  | too_few_racks
  | unknown(Machine)
  | has_failed(Machine)
  | has_left(Machine)
  | unknown_rack(Text)
  | none_running(rack: Text)
  | none_serving(rack: Text)
  | crowds_group(Trio, rack: Text)
  | crowds_block(keepers: List<Machine>)
  | old_news

pub fn Cluster.join(edit self, count: u32, rack: Text? = none) {
  claim @joined == old @joined + count
  claim every machine in old @joined + 1..=@joined {
    @operator.layout.racks.has_joined(machine, rack)
  }

  pace = Pace { rate: @settings.rate, timeout: @timeout() }
  newcomers = List.filled_by(count, index => @joined + 1 + index)
  prove every machine: Machine {
    if @joined < machine <= @joined + count { newcomers[machine - @joined - 1] == machine }
  }

  for done, id in newcomers {
    invariant every machine: Machine {
      @nodes.has(machine) == ((old @nodes).has(machine) or newcomers[..done].has(machine))
    }

    invariant every machine: Machine {
      if @nodes.get(machine) is some(node) {
        if machine > @joined {
          node.disk.is_empty()
        } else {
          identical(@nodes.get(machine), (old @nodes).get(machine))
        }
      }
    }

    @nodes[id] = Node(id, @settings.policy, pace)
  }

  @joined += count
  @operator.announce(:join(newcomers, rack), @census, @network)

  proof {
    prove every trio: Trio {
      @operator.layout.racks.allows(trio) or not (old @operator).layout.racks.allows(trio)
    }

    prove @risks_no_drop_since(old self)
    sent_news_stands(old self, @operator.changes)
  }
}

// A client hands each new block to one member of its group, and the nodes make the other copies.
pub fn Cluster.write(edit self, count: u32) {
  claim fails == (count > (old @operator).layout.spare_room())
  claim if succeeds {
    @census.holders.size == (old @census).holders.size + count
  } else {
    identical(self, old self)
  }

  // Each new block starts with a copy.
  claim every block in (old @census).holders.size..@census.holders.size {
    not @census.holders[block].is_empty()
  }

  // That copy is out of reach only if the block's whole group is.
  claim every block in (old @census).holders.size..@census.holders.size {
    @starts_within_reach(block)
  }

  spare = @operator.layout.spare_room()
  if count > spare {
    fail if @operator.layout.lacks_racks() { Refusal.too_few_racks } else { Refusal.no_room(spare) }
  }

  @operator.announce(:write(count), @census, @network)
  for done in 0..count {
    invariant @census.holders.size == (old @census).holders.size + done
    invariant @has_started_blocks_since(old self)
    invariant @takes_nothing_from(old self)
    invariant @census_matches_disks()
    invariant @can_trust_receipts()
    invariant @nodes_drop_safely()
    invariant @has_views_from((old @operator).changes)

    block = @census.add_block()
    group =
      @operator.layout.placement.homes[block].group else panic("a write is refused unless it fits")
    contents = contents_of(block)
    first_holder = first_holder_of(group, contents, @network.cut_off)

    proof nobody_has_heard_of(old self, first_holder, block)
    @nodes[first_holder].store(block, contents, @now)
    @census.record(first_holder, block, true)
  }

  proof sent_news_stands(old self, @operator.changes)
}

// The client picks a member by the block's contents. If that one is cut off, it takes the
// lowest-numbered one that isn't, and reaches across the cut only if there's none.
fn first_holder_of(group: Trio, contents: u64, cut_off: Set<Machine>) -> Machine {
  claim group.has(result)
  claim if cut_off.has(result) {
    every member in group.members() { cut_off.has(member) }
  }

  picked = group.members()[Int(contents % 3)]
  if not cut_off.has(picked) { return picked }
  group.members().first_where(member => not cut_off.has(member)) else picked
}

// The block's holders are in its group, and are cut off only if all three members are.
spec fn Cluster.starts_within_reach(self, block: Block) -> Bool {
  @operator.layout.placement.home(block).group is some(group) and every holder: Machine {
    if @census.holds(holder, block) {
      group.has(holder)
        and if @network.cut_off.has(holder) {
          every member in group.members() { @network.cut_off.has(member) }
        }
    }
  }
}

// Each new block has a copy within reach, and none has made a trio fatal.
spec fn Cluster.has_started_blocks_since(self, earlier: Cluster) -> Bool {
  @census.at_stake.size == earlier.census.at_stake.size
    and every block in earlier.census.holders.size..@census.holders.size {
      not @census.holders[block].is_empty() and @starts_within_reach(block)
    }
}

// No copy has been taken away, and so no promise has been broken.
spec fn Cluster.takes_nothing_from(self, earlier: Cluster) -> Bool {
  @keeps_copies_since(earlier, none)
    and (every machine: Machine, block: Block {
      @census.holds(machine, block) or not earlier.census.holds(machine, block)
    })
    and every machine: Machine, block: Block, version: Int {
      @keeps_promise(machine, block, version) or not earlier.keeps_promise(machine, block, version)
    }
}

// No node has a group for a block that has yet to be written, so none could drop it.
proof fn nobody_has_heard_of(before: Cluster, machine: Machine, block: Block) {
  claim if block >= before.census.holders.size and before.nodes.get(machine) is some(node) {
    node.home(block).group is none
  }

  if before.nodes.get(machine) is some(node) {
    replay_raises_versions(before.settings.policy, before.operator.changes, node.view.heard)
  }
}

// A number stands in for a block's bytes.
fn contents_of(block: Block) -> u64 {
  var rng = random.stream(0, block)
  rng.next()
}

// Destroys the machines and their disks at the same moment. What they have sent may still arrive.
pub fn Cluster.destroy(edit self, machines: [Machine]) {
  claim fails == not (old self).can_name(machines)
  claim if fails { identical(self, old self) }

  // A failure destroys the copies on these machines, and no others.
  claim every machine: Machine, block: Block {
    @has_kept(machine, block) == (old self).has_kept(machine, block)
  }

  claim if succeeds {
    every machine: Machine {
      @failed.has(machine) == ((old @failed).has(machine) or machines.has(machine))
        and @nodes.has(machine) == ((old @nodes).has(machine) and not machines.has(machine))
    }
  }

  @check_not_failed(machines)

  for done, machine in machines {
    invariant every each: Machine {
      @failed.has(each) == ((old @failed).has(each) or machines[..done].has(each))
    }

    invariant every each: Machine {
      if machines[..done].has(each) and (old @nodes).get(each) is some(node) {
        not @nodes.has(each) and @last_disks.get(each) is some(disk) and identical(disk, node.disk)
      } else {
        identical(@nodes.get(each), (old @nodes).get(each))
          and identical(@last_disks.get(each), (old @last_disks).get(each))
      }
    }

    invariant every each: Machine, block: Block {
      @counts_failed_copy(each, block)
        == ((old self).counts_failed_copy(each, block)
          or (machines[..done].has(each)
            and (old @nodes).get(each) is some(node)
            and node.disk.has(block)))
    }

    if @nodes.get(machine) is some(node) {
      add_failed_copies(edit @failed_copies, machine, node.disk.keys())
      @last_disks = proof_only(@last_disks.with_entry(machine, node.disk))
    }

    @failed.add(machine)
    @nodes.swap_remove(machine)
    @census.erase(machine)
  }

  @peak = max(@peak, @census.fatal_count())
  @operator.announce(:depart(machines), @census, @network)
}

// Takes the machines out of their groups. Each runs until it has handed over all of its copies.
pub fn Cluster.retire(edit self, machines: [Machine]) {
  claim fails
    == not ((old self).can_name(machines)
      and machines.all(machine => (old @operator).layout.members.has(machine)))
  claim if fails {
    identical(self, old self)
  } else {
    every machine in machines { not @operator.layout.members.has(machine) }
  }

  @check_serving(machines)
  @operator.announce(:depart(machines), @census, @network)
}

pub fn Cluster.cut(edit self, machines: [Machine]) {
  @check_not_failed(machines)
  @network.cut(machines)
}

pub fn Cluster.heal(edit self) { @network.heal() }

pub fn Cluster.destroy_racks(edit self, names: [Text]) {
  claim fails == any name in names { (old self).running_in(name).is_empty() }
  claim if fails { identical(self, old self) }

  // A rack's failure loses just as many blocks as were said to be only there.
  claim if succeeds and names is [name] {
    @census.lost_count() == (old @census).lost_count() + (old self).only_in(name)
  }

  @destroy(@in_racks(names, @nodes.keys(), name => :none_running(name)))
  proof if names is [name] {
    erasing_loses(old @census, @census, (old self).running_in(name))
  }
}

pub fn Cluster.retire_racks(edit self, names: [Text]) {
  claim if fails { identical(self, old self) }

  @retire(@in_racks(names, @operator.layout.members, name => :none_serving(name)))
}

pub fn Cluster.cut_racks(edit self, names: [Text]) {
  claim if fails { identical(self, old self) }

  @cut(@in_racks(names, @nodes.keys(), name => :none_running(name)))
}

// Those of `machines` that are in these racks, in rising order. It fails at the first rack that's
// unknown or has none of them.
fn Cluster.in_racks(
  self,
  names: [Text],
  machines: [Machine],
  has_none: fn(Str) -> Refusal,
) -> List<Machine> {
  claim succeeds == every name in names {
    any machine in machines { @operator.layout.racks.is_in(machine, name) }
  }

  claim if succeeds {
    result.is_sorted() and every machine: Machine {
      result.has(machine)
        == (machines.has(machine)
          and any name in names { @operator.layout.racks.is_in(machine, name) })
    }
  }

  racks = @operator.layout.racks
  for name in names {
    if machines.any(machine => racks.is_in(machine, name)) { continue }
    fail if racks.names.has(name) { has_none(name) } else { Refusal.unknown_rack(name) }
  }

  machines.filter(machine => names.any(name => racks.is_in(machine, name))).sorted()
}

// Each of these machines has joined, and hasn't failed.
spec fn Cluster.can_name(self, machines: [Machine]) -> Bool {
  every machine in machines { 1 <= machine <= @joined and not @failed.has(machine) }
}

fn Cluster.check_not_failed(self, machines: [Machine]) {
  claim succeeds == @can_name(machines)

  for machine in machines {
    if not 1 <= machine <= @joined { fail Refusal.unknown(machine) }
    if @failed.has(machine) { fail Refusal.has_failed(machine) }
  }
}

fn Cluster.check_serving(self, machines: [Machine]) {
  @check_not_failed(machines)
  for machine in machines {
    if not @operator.layout.members.has(machine) { fail Refusal.has_left(machine) }
  }
}
