// The simulation: the nodes, the network between them, the operator who announces changes, and a
// census of what's on their disks.
part failed_copies, moving, safety

import random
import ./census { Census, erasing_loses }
import ./layout { Change, Policy, is_excerpt, replay, replay_raises_versions }
import ./network { Faults, Network, Packet }
import ./node { Letter, Node, Pace, Positive, Receipt, Replica }
import ./operator { Operator, is_lost }
import ./placement { Home }
import ./racks { Racks, move_keeps_apart }
import ./trio { Block, Machine, Trio }
import ./view { View }

pub data Settings { policy: Policy, faults: Faults, rate: Positive, seed: u64 }

// Why the operator's command can't be carried out. A refused command changes nothing.
pub type Refusal =
  | no_room(spare: i128)
  | too_few_racks
  | unknown(Machine)
  | has_failed(Machine)
  | has_left(Machine)
  | unknown_rack(Text)
  | none_running(rack: Text)
  | none_serving(rack: Text)
  | crowds_group(Trio, rack: Text)
  | crowds_block(keepers: List<Machine>)
  | old_news

pub type Cluster {
  settings: Settings,
  pub readonly now: Int = 0,
  network: Network,
  // The machines that are running.
  pub readonly nodes: Map<Machine, Node> = Map(),
  // How many machines have ever joined, which is also the last one's number.
  pub readonly joined: Int = 0,
  pub readonly failed: Set<Machine> = Set(),
  pub readonly operator: Operator,
  pub readonly census: Census = Census(),
  // The most fatal trios there have been at any moment since `reset_peak`.
  pub readonly peak: Size = 0,
  // How many copies nodes have saved from each other.
  pub readonly copied: Int = 0,
  // For each block that has yet to be restored, the machines that failed with a copy of it.
  failed_copies: Map<Block, List<Machine>> = Map(),
  // For each block that has been dropped, the home with the highest version that allowed a drop.
  highest_drop: Map<Block, Home> = Map(),
  // The failures that every node had heard of when some `run` or `settle` ended.
  known_failures: ProofOnly<SpecSet<Machine>> = proof_only(SpecSet<Machine>()),
  // What each failed machine held when it failed.
  last_disks: ProofOnly<SpecMap<Machine, Map<Block, Replica>>> =
    proof_only(SpecMap<Machine, Map<Block, Replica>>()),
}
  // The census is exactly what's on the disks of the machines that are running.
  claim every machine: Machine, block: Block {
    @census.holds(machine, block) == (@nodes.get(machine) is some(node) and node.disk.has(block))
  }
  claim every machine, node in @nodes { 1 <= machine <= @joined and node.id == machine }
  claim every machine in @failed { machine <= @joined and not @nodes.has(machine) }
  // No drop takes a block below three copies, or three racks. safety.stet says why.
  claim every method { @is_safe_since(old self) }
  claim every method { @keeps_three_racks_since(old self) }
  claim every method { @records_drops_since(old self) }
  claim every method except [destroy, destroy_racks] {
    identical(@failed, old @failed) and identical(@last_disks, old @last_disks)
  }
  claim every machine: Machine, block: Block {
    if @counts_failed_copy(machine, block) { @failed_with(machine, block) }
  }
  // A failure that everyone knows of never counts again for a block that's been restored.
  claim every method { @leaves_failures_behind(old self) }
  claim every machine: Machine { not @known_failures.has(machine) or @failed.has(machine) }
  claim @can_trust_mail()
  claim @can_trust_receipts()
  claim @backs_every_drop()
  claim every block: Block {
    if @highest_drop.get(block) is some(home) {
      home.version <= @operator.layout.placement.home(block).version
    }
  }
  claim @nodes_drop_safely()
  claim @mail_drops_safely()
  claim every packet: Packet {
    if @network.carries(packet) and packet is :poll(machine, _) | :news(machine, _, _) {
      machine <= @joined
    }
  }
  claim every machine: Machine {
    if @last_disks.has(machine) {
      @failed.has(machine) and machine <= @joined and not @nodes.has(machine)
    }
  }
  // The layout has every block that was written, and seats only machines that are running.
  claim @operator.layout.placement.homes.size == @census.holders.size
  claim every machine in @operator.layout.members { @nodes.has(machine) }
  // A machine gets its rack when it joins, and only a move changes it.
  claim every machine: Machine {
    @operator.layout.racks.by_machine.has(machine) == (1 <= machine <= @joined)
  }
  claim @joined >= 0
  claim every method except [move] { @operator.layout.racks.follows(old @operator.layout.racks) }
  // A machine that has left is never seated again.
  claim every method {
    @joined >= old @joined and every machine in @operator.layout.members {
      (old @operator).layout.members.has(machine) or machine > old @joined
    }
  }
  // Each node has the layout that the operator had after as many changes as the node has heard.
  claim @operator.policy == @settings.policy
  claim every _, node in @nodes { node.view.is_from(@settings.policy, @operator.changes) }
  claim every packet: Packet {
    if @network.carries(packet) and packet is :news(_, first, changes) {
      is_excerpt(first, changes, @operator.changes)
    }
  }
  // No node gives up on a block that it holds.
  claim every _, node in @nodes { node.tends_every_block() }
  // A block is written off only when it's lost for good.
  claim every block in @operator.written_off { is_lost(block, @census, @network) }
  claim every pub method {
    if (old self).keeps_room_for_survivors() { @keeps_room_for_survivors() }
  }
  // The peak is never too low, and falls only when it's reset. It rises only to the count after one
  // command or one packet. A tick is many packets.
  claim @peak >= @census.at_stake.size
  claim every method except [reset_peak] { @peak >= old @peak }
  claim every method except [reset_peak, tick] { @peak == max(old @peak, @census.at_stake.size) }

// No block that's lost for good takes up room in a group, or waits for it.
pub spec fn Cluster.keeps_room_for_survivors(self) -> Bool {
  every block: Block {
    if is_lost(block, @census, @network) {
      @operator.layout.placement.home(block).group is none
        and not @operator.layout.is_waiting(block)
    }
  }
}

pub fn Cluster.new(settings: Settings) -> Cluster {
  Cluster {
    settings,
    network: Network(settings.faults, settings.seed),
    operator: Operator(settings.policy),
  }
}

pub fn Cluster.join(edit self, count: u32, rack: Text? = none) {
  claim @joined == old @joined + count
  claim every machine in old @joined + 1..=@joined {
    @operator.layout.racks.has_joined(machine, rack)
  }

  pace = Pace { rate: @settings.rate, timeout: @timeout() }
  newcomers = List.filled_by(count, index => @joined + 1 + index)
  prove every machine: Machine {
    if @joined < machine <= @joined + count { newcomers[machine - @joined - 1] == machine }
  }

  for done, id in newcomers {
    invariant every machine: Machine {
      @nodes.has(machine) == ((old @nodes).has(machine) or newcomers[..done].has(machine))
    }

    invariant every machine: Machine {
      if @nodes.get(machine) is some(node) {
        if machine > @joined {
          node.disk.is_empty()
        } else {
          identical(@nodes.get(machine), (old @nodes).get(machine))
        }
      }
    }

    @nodes[id] = Node(id, @settings.policy, pace)
  }

  @joined += count
  @operator.announce(:join(newcomers, rack), @census, @network)

  proof {
    prove every trio: Trio {
      @operator.layout.racks.allows(trio) or not (old @operator).layout.racks.allows(trio)
    }

    prove every block: Block, home: Home {
      @can_drop_for(block, home) or not (old self).can_drop_for(block, home)
    }

    prove every holder: Machine, block: Block {
      if @is_outsider(holder, block) {
        (old self).is_outsider(holder, block)
          and @nodes[holder].home(block) == (old @nodes)[holder].home(block)
      }
    }

    prove every machine: Machine, end: Int {
      if @awaits(machine, end) {
        (old self).awaits(machine, end) and end <= (old @operator).changes.size
      }
    }

    history_stands(@settings.policy, (old @operator).changes, @operator.changes)
  }
}

// A client hands each new block to one member of its group, and the nodes make the other copies.
pub fn Cluster.write(edit self, count: u32) {
  claim fails == (count > (old @operator).layout.spare_room())
  claim if succeeds {
    @census.holders.size == (old @census).holders.size + count
  } else {
    identical(self, old self)
  }

  // Each new block starts with a copy.
  claim every block in (old @census).holders.size..@census.holders.size {
    not @census.holders[block].is_empty()
  }

  // That copy is out of reach only if the block's whole group is.
  claim every block in (old @census).holders.size..@census.holders.size {
    @starts_within_reach(block)
  }

  spare = @operator.layout.spare_room()
  if count > spare {
    fail if @operator.layout.lacks_racks() { Refusal.too_few_racks } else { Refusal.no_room(spare) }
  }

  @operator.announce(:write(count), @census, @network)
  for done in 0..count {
    invariant @census.at_stake.size == (old @census).at_stake.size
    invariant @census.holders.size == (old @census).holders.size + done

    invariant every each in (old @census).holders.size..@census.holders.size {
      not @census.holders[each].is_empty()
    }

    invariant every each in (old @census).holders.size..@census.holders.size {
      @starts_within_reach(each)
    }

    // A write takes no copy away, and so breaks no promise.
    invariant every machine: Machine, each: Block, version: Int {
      @keeps_promise(machine, each, version) or not (old self).keeps_promise(machine, each, version)
    }

    invariant every machine: Machine, each: Block {
      @has_kept(machine, each) or not (old self).has_kept(machine, each)
    }

    invariant every machine: Machine, each: Block {
      @census.holds(machine, each) == (@nodes.get(machine) is some(node) and node.disk.has(each))
    }

    invariant @can_trust_receipts()
    invariant @nodes_drop_safely()
    invariant every _, node in @nodes {
      node.view.is_from(@settings.policy, (old @operator).changes)
    }

    invariant every machine: Machine, each: Block {
      @census.holds(machine, each) or not (old @census).holds(machine, each)
    }

    block = @census.add_block()
    group =
      @operator.layout.placement.homes[block].group else panic("a write is refused unless it fits")
    contents = contents_of(block)
    first_holder = first_holder_of(group, contents, @network.cut_off)

    // No node has heard of the new block, so none could drop it.
    proof if @nodes.get(first_holder) is some(node) {
      replay_raises_versions(@settings.policy, (old @operator).changes, node.view.heard)
      prove node.home(block).group is none
    }

    @nodes[first_holder].store(block, contents, @now)
    @census.record(first_holder, block, true)
  }

  proof {
    prove every machine: Machine, end: Int {
      if @awaits(machine, end) {
        (old self).awaits(machine, end) and end <= (old @operator).changes.size
      }
    }

    history_stands(@settings.policy, (old @operator).changes, @operator.changes)
  }
}

// The client picks a member by the block's contents. If that one is cut off, it takes the
// lowest-numbered one that isn't, and reaches across the cut only if there's none.
fn first_holder_of(group: Trio, contents: u64, cut_off: Set<Machine>) -> Machine {
  claim group.has(result)
  claim if cut_off.has(result) {
    every member in group.members() { cut_off.has(member) }
  }

  picked = group.members()[Int(contents % 3)]
  if not cut_off.has(picked) { return picked }
  group.members().first_where(member => not cut_off.has(member)) else picked
}

// The block's holders are in its group, and are cut off only if all three members are.
spec fn Cluster.starts_within_reach(self, block: Block) -> Bool {
  @operator.layout.placement.home(block).group is some(group) and every holder: Machine {
    if @census.holds(holder, block) {
      group.has(holder)
        and if @network.cut_off.has(holder) {
          every member in group.members() { @network.cut_off.has(member) }
        }
    }
  }
}

// Destroys the machines and their disks at the same moment. What they have sent may still arrive.
pub fn Cluster.destroy(edit self, machines: [Machine]) {
  claim fails == not (old self).can_name(machines)
  claim if fails { identical(self, old self) }

  // A failure destroys the copies on these machines, and no others.
  claim every machine: Machine, block: Block {
    @has_kept(machine, block) == (old self).has_kept(machine, block)
  }

  claim if succeeds {
    every machine: Machine {
      @failed.has(machine) == ((old @failed).has(machine) or machines.has(machine))
        and @nodes.has(machine) == ((old @nodes).has(machine) and not machines.has(machine))
    }
  }

  @check_not_failed(machines)

  for done, machine in machines {
    invariant every each: Machine {
      @failed.has(each) == ((old @failed).has(each) or machines[..done].has(each))
    }

    invariant every each: Machine {
      if machines[..done].has(each) and (old @nodes).get(each) is some(node) {
        not @nodes.has(each) and @last_disks.get(each) is some(disk) and identical(disk, node.disk)
      } else {
        identical(@nodes.get(each), (old @nodes).get(each))
          and identical(@last_disks.get(each), (old @last_disks).get(each))
      }
    }

    invariant every each: Machine, block: Block {
      @counts_failed_copy(each, block)
        == ((old self).counts_failed_copy(each, block)
          or (machines[..done].has(each)
            and (old @nodes).get(each) is some(node)
            and node.disk.has(block)))
    }

    if @nodes.get(machine) is some(node) {
      add_failed_copies(edit @failed_copies, machine, node.disk.keys())
      @last_disks = proof_only(@last_disks.with_entry(machine, node.disk))
    }

    @failed.add(machine)
    @nodes.swap_remove(machine)
    @census.erase(machine)
  }

  @peak = max(@peak, @census.fatal_count())
  @operator.announce(:depart(machines), @census, @network)
}

// Takes the machines out of their groups. Each runs until it has handed over all of its copies.
pub fn Cluster.retire(edit self, machines: [Machine]) {
  claim fails
    == not ((old self).can_name(machines)
      and machines.all(machine => (old @operator).layout.members.has(machine)))
  claim if fails {
    identical(self, old self)
  } else {
    every machine in machines { not @operator.layout.members.has(machine) }
  }

  @check_serving(machines)
  @operator.announce(:depart(machines), @census, @network)
}

pub fn Cluster.cut(edit self, machines: [Machine]) {
  @check_not_failed(machines)
  @network.cut(machines)
}

pub fn Cluster.destroy_racks(edit self, names: [Text]) {
  claim fails == any name in names { (old self).running_in(name).is_empty() }
  claim if fails { identical(self, old self) }

  // A rack's failure loses just as many blocks as were said to be only there.
  claim if succeeds and names is [name] {
    @census.lost_count() == (old @census).lost_count() + (old self).only_in(name)
  }

  @destroy(@in_racks(names, @nodes.keys(), name => :none_running(name)))
  proof if names is [name] {
    erasing_loses(old @census, @census, (old self).running_in(name))
  }
}

pub fn Cluster.retire_racks(edit self, names: [Text]) {
  claim if fails { identical(self, old self) }

  @retire(@in_racks(names, @operator.layout.members, name => :none_serving(name)))
}

pub fn Cluster.cut_racks(edit self, names: [Text]) {
  claim if fails { identical(self, old self) }

  @cut(@in_racks(names, @nodes.keys(), name => :none_running(name)))
}

// The rack's machines that are serving or retiring.
pub fn Cluster.running_in(self, name: Str) -> List<Machine> {
  @nodes.keys().filter(machine => @operator.layout.racks.is_in(machine, name))
}

// How many blocks have a copy in this rack, and on no disk outside it.
pub fn Cluster.only_in(self, name: Str) -> Int { @census.count_only_on(@running_in(name)) }

// Those of `machines` that are in these racks, in rising order. It fails at the first rack that's
// unknown or has none of them.
fn Cluster.in_racks(
  self,
  names: [Text],
  machines: [Machine],
  has_none: fn(Str) -> Refusal,
) -> List<Machine> {
  claim succeeds == every name in names {
    any machine in machines { @operator.layout.racks.is_in(machine, name) }
  }

  claim if succeeds {
    result.is_sorted() and every machine: Machine {
      result.has(machine)
        == (machines.has(machine)
          and any name in names { @operator.layout.racks.is_in(machine, name) })
    }
  }

  racks = @operator.layout.racks
  for name in names {
    if machines.any(machine => racks.is_in(machine, name)) { continue }
    fail if racks.names.has(name) { has_none(name) } else { Refusal.unknown_rack(name) }
  }

  machines.filter(machine => names.any(name => racks.is_in(machine, name))).sorted()
}

pub fn Cluster.heal(edit self) { @network.heal() }

pub fn Cluster.reset_peak(edit self) {
  claim @peak == @census.at_stake.size

  @peak = @census.fatal_count()
}

// Whether no disk will change again until the operator does something.
pub fn Cluster.is_settled(self) -> Bool {
  // Each block that survives is then on just the three machines of its group, unless it's waiting.
  claim if result {
    every holder: Machine, block: Block {
      if @census.holds(holder, block) { @is_in_place(block) or @operator.layout.is_waiting(block) }
    }
  }

  proof if @is_quiet() {
    prove every holder: Machine, block: Block {
      if @census.holds(holder, block) { @is_in_place(block) or @operator.layout.is_waiting(block) }
    } by {
      quiet_means_in_place(self, holder, block)
    }
  }

  @nodes.all((_, node) => node.view.heard == @operator.changes.size and node.is_idle())
    and @network.copies_in_flight().is_empty()
}

// The block has a group, and its holders are that group's members and no others.
spec fn Cluster.is_in_place(self, block: Block) -> Bool {
  @operator.layout.placement.home(block).group is some(group)
    and every machine: Machine { @census.holds(machine, block) == group.has(machine) }
}

pub fn Cluster.tick(edit self) {
  @begin_tick()
  while @deliver_next() {}
  @end_tick()
}

// Lets each node make its offers, and in its turn ask the operator for news.
fn Cluster.begin_tick(edit self) {
  @now += 1
  for id in @nodes.keys() {
    if (@now + id) % @timeout() == 0 { @network.send(:poll(id, @nodes[id].view.heard), @now) }
    for offer in @nodes[id].tick(@now) { @network.send(:letter(offer), @now) }
  }
}

// Returns false if nothing more arrives in this tick.
fn Cluster.deliver_next(edit self) -> Bool {
  // The operator's own news is always safe to act on.
  prove every block: Block {
    @can_drop_for(block, @home_after(@operator.changes.size, block))
  } by {
    latest_news_is_safe(self, block)
  }

  match @network.next_arrival(@now) else return false {
    :letter(letter) => @deliver_letter(letter)
    :poll(from, heard) => if heard < @operator.changes.size {
      @network.send(:news(from, heard, @operator.changes[heard..]), @now)
    }
    :news(to, first, changes) => {
      prove (old @network).carries_news(to, first + changes.size)
      @deliver_news(to, first, changes)
    }
  }

  true
}

fn Cluster.deliver_news(edit self, to: Machine, first: Size, changes: [Change]) {
  spec end = first + changes.size
  proved require is_excerpt(first, changes, @operator.changes)
  proved require if @nodes.get(to) is some(node) and node.view.heard < end {
    every block: Block { @can_drop_for(block, @home_after(end, block)) }
  }

  if not (@nodes.get(to) is some(node) and node.view.needs(first, first + changes.size)) { return }
  view = @view_after(@nodes[to].view, first, changes)
  @nodes[to].adopt(view, @now)
  prove every block: Block { @nodes[to].home(block) == @home_after(end, block) }
}

// The view that `start` comes to when it hears this news. Every node would work out the same
// layouts, and the simulation has just one processor for them all. So this goes on from the latest
// view that any node has reached on the way, which changes nothing but the time taken.
fn Cluster.view_after(self, take start: View, first: Size, changes: [Change]) -> View {
  proved require start.is_from(@settings.policy, @operator.changes)
  proved require is_excerpt(first, changes, @operator.changes)
  proved require first <= start.heard < first + changes.size
  claim result.heard == first + changes.size and result.is_from(@settings.policy, @operator.changes)
  claim result.layout.placement.follows(start.layout.placement)

  spec heard = start.heard
  var view = start
  for _, node in @nodes {
    if view.heard < node.view.heard <= first + changes.size { view = node.view }
  }

  proof replay_raises_versions(@settings.policy, @operator.changes[..view.heard], heard)
  view.hear(first, changes)
  view
}

fn Cluster.deliver_letter(edit self, letter: Letter) {
  proved require not (letter.message is :contents(_) and @operator.written_off.has(letter.block))
  proved require @can_trust_letter(letter)

  edit node = @nodes.get(letter.to) else return
  answer = node.receive(letter, @now)
  is_held = node.disk.has(letter.block)
  is_dropped = @census.holds(letter.to, letter.block) and not is_held

  // A drop rests on three confirmations.
  proof if is_dropped {
    spec home = node.home(letter.block)
    prove every member: Machine {
      if (old @nodes)[letter.to].has_receipt(letter.block, Receipt {
        from: member,
        version: home.version,
      }) {
        (old self).can_trust(member, letter.block, home.version)
      }
    }

    prove home.group is some(group)
      and not group.has(letter.to)
      and (old self).can_trust(group.low, letter.block, home.version)
      and (old self).can_trust(group.middle, letter.block, home.version)
      and (old self).can_trust(group.high, letter.block, home.version)
  }

  if is_dropped {
    record_drop(edit @highest_drop, letter.block, node.home(letter.block))
  }

  proof {
    replay_raises_versions(@settings.policy, @operator.changes, node.view.heard)
    prove node.home(letter.block).version <= @operator.layout.placement.home(letter.block).version
    prove every block: Block {
      if @highest_drop.get(block) is some(home) {
        home.version <= @operator.layout.placement.home(block).version
      }
    }

    // The only promises that a drop breaks are for lower versions of that block.
    prove every machine: Machine, block: Block, version: Int {
      if (old self).keeps_promise(machine, block, version)
          and not @keeps_promise(machine, block, version) {
        machine == letter.to
          and block == letter.block
          and not is_held
          and @census.holds(machine, block)
          and node.home(block).version > version
      }
    }

    // That drop is on record, so whatever could be trusted still can be.
    prove every machine: Machine, block: Block, version: Int {
      @can_trust(machine, block, version) or not (old self).can_trust(machine, block, version)
    }

    // The drop was a safe one, so those that it overtakes still are.
    prove if is_dropped {
      (old self).is_outsider(letter.to, letter.block)
        and (old self).can_drop_for(letter.block, node.home(letter.block))
    }

    prove every block: Block, home: Home {
      @can_drop_for(block, home) or not (old self).can_drop_for(block, home)
    }

    prove every holder: Machine, block: Block {
      if @is_outsider(holder, block) {
        (old self).is_outsider(holder, block)
          and @nodes[holder].home(block) == (old @nodes)[holder].home(block)
      }
    }

    // So the highest drop, which is this one or has overtaken it, was for a group in three racks.
    prove if is_dropped {
      @highest_drop.get(letter.block) is some(drop)
        and drop.group is some(group)
        and can_count_on(group, @operator.layout.racks, @known_failures)
    } by {
      highest_drop_is_safe(old self, letter.block, node.home(letter.block))
    }
  }

  if is_held and not @census.holds(letter.to, letter.block) { @copied += 1 }
  @census.record(letter.to, letter.block, is_held)
  @peak = max(@peak, @census.fatal_count())

  if answer is some(message) {
    @network.send(
      :letter(Letter { from: letter.to, to: letter.from, block: letter.block, message }),
      @now,
    )
  }

  prove every machine: Machine, block: Block {
    @has_kept(machine, block)
      or not (old self).has_kept(machine, block)
      or (is_dropped and block == letter.block)
  }

  if is_dropped { @recall_failed_copies(letter.block) }

  prove every machine: Machine, block: Block {
    @has_kept(machine, block)
      or not (old self).has_kept(machine, block)
      or (block == letter.block and @has_three_racks_with_failed(block))
  }
}

fn record_drop(edit highest: Map<Block, Home>, block: Block, home: Home) {
  claim every each: Block {
    highest.get(each)
      == if each != block
          or ((old highest).get(each) is some(earlier) and earlier.version > home.version) {
            (old highest).get(each)
          } else {
            home
          }
  }

  if highest.get(block) is some(earlier) and earlier.version > home.version { return }
  highest[block] = home
}

// A block's last copy can vanish with no command, in the mail or by a drop on the word of machines
// that have since failed.
fn Cluster.end_tick(edit self) {
  claim @keeps_room_for_survivors()

  @stop_retired()
  @operator.write_off_lost(@census, @network)
}

fn Cluster.stop_retired(edit self) {
  @nodes.retain((id, node) => {
    not (node.disk.is_empty()
      and node.view.heard == @operator.changes.size
      and not @operator.layout.members.has(id))
  })
}

// Each of these machines has joined, and hasn't failed.
spec fn Cluster.can_name(self, machines: [Machine]) -> Bool {
  every machine in machines { 1 <= machine <= @joined and not @failed.has(machine) }
}

fn Cluster.check_not_failed(self, machines: [Machine]) {
  claim succeeds == @can_name(machines)

  for machine in machines {
    if not 1 <= machine <= @joined { fail Refusal.unknown(machine) }
    if @failed.has(machine) { fail Refusal.has_failed(machine) }
  }
}

fn Cluster.check_serving(self, machines: [Machine]) {
  @check_not_failed(machines)
  for machine in machines {
    if not @operator.layout.members.has(machine) { fail Refusal.has_left(machine) }
  }
}

// Long enough for an offer, a request, the contents and a confirmation.
fn Cluster.timeout(self) -> Size { 4 * Int(@settings.faults.delay) + 1 }

// A number stands in for a block's bytes.
fn contents_of(block: Block) -> u64 {
  var rng = random.stream(0, block)
  rng.next()
}
