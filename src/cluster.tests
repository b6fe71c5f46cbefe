// The helpers that the parts' tests share, and then the audit, which puts the whole cluster through
// stories. The small tests are in cluster/, beside the part that each is about.
import ./report { Risk }
import ./trio { Trio }

const rough = Faults { loss: 20, repeats: 10, delay: 4 }

fn Cluster.settle(edit self) -> ignorable Int {
  start = @now
  while not @is_settled() {
    expect @now - start < 20_000
    @tick()
  }

  @note_restored_blocks()
  @now - start
}

// Tests pass time by this or `settle`, which end as a script's do, by noting the restored blocks. A
// bare `tick` doesn't, so it's only for the audit, which looks inside a run.
fn Cluster.run(edit self, ticks: Int) {
  for _ in 0..ticks { @tick() }
  @note_restored_blocks()
}

fn Cluster.spread_news(edit self) {
  for id in @nodes.keys() { @deliver_news(id, 0, @operator.changes) }
}

fn on_rough_network(policy: Policy) -> Cluster {
  Cluster(Settings { policy, faults: rough, rate: 2, seed: 1 })
}

// Every packet arrives once, in the next tick, and each group holds one block.
fn on_perfect_network() -> Cluster {
  faults = Faults { loss: 0, repeats: 0, delay: 1 }
  Cluster(Settings { policy: Policy { seats: 1, room: 1 }, faults, rate: 1, seed: 1 })
}

fn loaded(machines: u32, blocks: u32, policy: Policy) -> Cluster {
  var cluster = on_rough_network(policy)
  cluster.join(machines)
  cluster.write(blocks)
  cluster.settle()
  cluster.reset_peak()
  cluster
}

// One machine in each of these racks, with one block that has settled on the first three.
fn one_block_in(racks: [Str]) -> Cluster {
  var cluster = on_perfect_network()
  for rack in racks { cluster.join(1, rack) }
  cluster.write(1)
  cluster.settle()
  cluster
}

// Checks the rules after every packet, by looking at the disks and not at the census.
type Audit {
  cluster: Cluster,
  // Each block's holders when last checked, and those that failed with it and still count.
  holders: List<List<Machine>> = [],
  failed_copies: Map<Block, List<Machine>> = Map(),
  // All that each failed machine held.
  failed_with: Map<Machine, Set<Block>> = Map(),
  // The latest home for which each block has been dropped.
  dropped_for: Map<Block, Home> = Map(),
  // The rack that each machine was told to join or move to, if any, and all that were ever named.
  racks: Map<Machine, Text> = Map(),
  names: List<Text> = [],
  // The blocks that have had copies in three racks.
  had_three_racks: Set<Block> = Set(),
  // For each block that a settle has left in three racks, the holders that have failed since.
  failed_since: Map<Block, List<Machine>> = Map(),
  peak: Int = 0,
}

fn holders_on_disk(cluster: Cluster) -> List<List<Machine>> {
  var holders = List.filled(cluster.operator.layout.placement.homes.size, List<Machine>())
  for id, node in cluster.nodes {
    for block, replica in node.disk {
      expect replica.contents == contents_of(block)
      holders[block].push(id)
    }
  }

  holders.map(machines => machines.sorted())
}

fn Audit.check(edit self) {
  holders = holders_on_disk(@cluster)
  before = replace(edit @holders, holders)
  for block, earlier in before {
    gone = earlier.filter(machine => not holders[block].has(machine))
    failed = gone.filter(machine => @cluster.failed.has(machine))
    for machine in failed { @note_failed_copy(machine, block) }
    for machine in gone.filter(machine => not failed.has(machine)) { @check_drop(machine, block) }
  }

  @check_fatal_count()
  @check_three_racks_stay()
  @check_only_later_failures_lose()
  @check_write_offs()
  @check_groups()
}

fn Audit.note_failed_copy(edit self, machine: Machine, block: Block) {
  @failed_copies.get_or_insert(block, []).push(machine)
  @failed_with.get_or_insert(machine, Set()).add(block)
  if edit @failed_since.get(block) is some(failed) { failed.push(machine) }
}

// A drop leaves copies in three racks, counting those that failures have destroyed.
fn Audit.check_drop(edit self, dropper: Machine, block: Block) {
  // A retiring machine may have stopped by now, if this isn't checking after every packet.
  if @cluster.nodes.get(dropper) is some(node)
      and node.home(block).version > (@dropped_for.get(block)?.version else 0) {
    @dropped_for[block] = node.home(block)
  }

  // A drop on the word of machines that have failed can make their copies count again.
  if @racks_with_failed(block) < 3 {
    group = @dropped_for[block].group else panic("it had one")
    for member in group.members().filter(machine => @cluster.failed.has(machine)) {
      expect @failed_with[member].has(block)
      @failed_copies.get_or_insert(block, []).push_unique(member)
    }
  }

  expect @racks_with_failed(block) >= 3
}

fn Audit.check_fatal_count(edit self) {
  fatal = Set.of(@holders.filter(machines => machines.size == 3)).size
  @peak = max(@peak, fatal)
  expect @cluster.census.fatal_count() == fatal and @cluster.peak == @peak
}

// Nothing takes a block out of three racks, counting the failed copies.
fn Audit.check_three_racks_stay(edit self) {
  for block in 0..@holders.size {
    if @racks_with_failed(block) >= 3 {
      @had_three_racks.add(block)
    } else {
      expect not @had_three_racks.has(block)
    }
  }
}

// Whatever failed before a settle, it takes three racks' failures after it to lose a block.
fn Audit.check_only_later_failures_lose(self) {
  for block, failed in @failed_since { expect @rack_count(@holders[block] + failed) >= 3 }
}

fn Audit.check_write_offs(self) {
  expect @cluster.operator.written_off.all(block => @holders[block].is_empty())
}

fn Audit.check_groups(self) {
  for group, _ in @cluster.operator.layout.placement.loads {
    expect @rack_count(group.members()) == 3
  }
}

fn Audit.racks_with_failed(self, block: Block) -> Int {
  @rack_count(@holders[block] + (@failed_copies.get(block) else []))
}

fn Audit.rack_count(self, machines: [Machine]) -> Int {
  named = machines.filter_map(machine => copy @racks.get(machine))
  Set.of(named).size + machines.size - named.size
}

// Works out the printed figures from the disks.
fn Audit.check_row(self) {
  holders = holders_on_disk(@cluster)
  groups = @cluster.operator.layout.placement.loads.keys()
  fatal = Set.of(holders.filter(machines => machines.size == 3))
  temporary = fatal.count(machines => not groups.any(group => machines == group.members()[..]))
  running = @cluster.nodes.keys()
  partners = running.map(machine => {
    running.count(
      other => other != machine and holders.any(each => each.has(machine) and each.has(other))
    )
  })

  fewest = partners.min() else 0
  most = partners.max() else 0

  expect report.row(@cluster, "").words().list()[1..9].join(" ")
    == [
      "{running.size} {groups.size} {fatal.size} {temporary} {@peak}",
      if fewest == most { "{most}" } else { "{fewest}-{most}" },
      "{holders.count(machines => 0 < machines.size < 3)}",
      "{holders.count(machines => machines.is_empty())}",
    ].join(" ")
}

// However a run ends, the summary tells of every block that has fewer than three copies.
fn Audit.check_summary(self) {
  holders = holders_on_disk(@cluster)
  fragile = holders.count(machines => 0 < machines.size < 3)
  lost = holders.count(machines => machines.is_empty())
  var expected = List<Text>()
  if fragile > 0 {
    expected.push("Fragile blocks, with one or two copies: {fragile} of {holders.size}.")
  }

  if lost > 0 { expected.push("Blocks lost: {lost} of {holders.size}.") }
  expect report.summary(@cluster, @cluster.peak)
      .filter(line => line.starts_with("Fragile") or line.starts_with("Blocks lost"))
    == expected
}

// Works out each rack's row from the disks, and by failing that rack in a copy of the cluster.
fn Audit.check_racks(self) {
  rows = report.listing(@cluster, :racks).lines()[1..].map(line => line.words().list().join(" "))
  expect rows == @names.map(name => {
    machines = @cluster.nodes.keys().filter(machine => @racks.get(machine) == name)
    copies = @holders.sum(holders => holders.count(holder => machines.has(holder)))
    var trial = copy @cluster
    if not machines.is_empty() { trial.destroy_racks([name]) }
    "{name} {machines.size} {copies} {Risk(trial).lost - Risk(@cluster).lost}"
  })
}

fn Audit.tick(edit self) {
  @cluster.begin_tick()
  while @cluster.deliver_next() { @check() }
  @cluster.end_tick()
}

// As a `run` or a `settle` ends, a block that's in three racks has been restored.
fn Audit.note_restored_blocks(edit self) {
  @cluster.note_restored_blocks()
  for block, holders in holders_on_disk(@cluster) {
    if @rack_count(holders) >= 3 { @failed_copies[block] = [] }
  }
}

fn Audit.settle(edit self) {
  @cluster.heal()
  deadline = @cluster.now + 20_000
  while not @cluster.is_settled() {
    expect @cluster.now < deadline
    @tick()
  }

  @note_restored_blocks()
  for block, holders in holders_on_disk(@cluster) {
    if @rack_count(holders) >= 3 { @failed_since[block] = [] }
  }
}

// On a healed network, all nodes come to agree, and each surviving block ends up on just its group.
fn Audit.finish(edit self) {
  @settle()
  settled = holders_on_disk(@cluster)
  for _ in 0..50 { @tick() }
  expect holders_on_disk(@cluster) == settled

  layout = @cluster.operator.layout
  expect @cluster.nodes.all((_, node) => node.view.layout.placement.homes == layout.placement.homes)
  for block, machines in settled {
    expect @cluster.operator.written_off.has(block) == machines.is_empty()
    if machines.is_empty() { continue }
    if layout.placement.homes[block].group is some(group) {
      expect machines == group.members()[..]
    } else {
      expect layout.spare_room() == 0
    }
  }
}

type Few = Int where 1 <= it <= 3
type Joiners = Int where 1 <= it <= 6
type RackName = a | b | c | d

type Step =
  | join(Joiners)
  | write(Few)
  | destroy(u8)
  | destroy_holders(u8)  // All of one block's, at once.
  | retire(u8)
  | cut(u8)
  | heal
  | rebalance
  | run(u8)
  | settle  // After a heal.
  | join_rack(Few, RackName)
  | destroy_rack(RackName)
  | retire_rack(RackName)
  | cut_rack(RackName)
  | move(u8, RackName)

type Story = List<Step> where it.size <= 30

fn Audit.act(edit self, step: Step) {
  running = @cluster.nodes.keys()
  members = copy @cluster.operator.layout.members
  match step {
    :join(count) => @cluster.join(u32(count))
    :write(count) => @cluster.write(u32(count)) catch :no_room(_) | :too_few_racks {}
    :destroy(pick) => @cluster.destroy(one_of(running, pick))
    :destroy_holders(pick) =>
      @cluster.destroy(copy @cluster.census.holders[Int(pick) % @cluster.census.holders.size])
    :retire(pick) => @cluster.retire(one_of(members, pick))
    :cut(pick) => @cluster.cut(one_of(running, pick))
    :heal => @cluster.heal()
    :rebalance => @cluster.join(0)
    :run(ticks) => {
      for _ in 0..ticks % 64 { @tick() }
      @note_restored_blocks()
    }
    :settle => @settle()
    :join_rack(count, rack) => {
      for index in 1..=count { @racks[@cluster.joined + index] = rack.name }
      @names.push_unique(rack.name)
      @cluster.join(u32(count), rack.name)
    }
    :destroy_rack(rack) => @cluster.destroy_racks([rack.name]) catch :none_running(_) {}
    :retire_rack(rack) => @cluster.retire_racks([rack.name]) catch :none_serving(_) {}
    :cut_rack(rack) => @cluster.cut_racks([rack.name]) catch :none_running(_) {}
    :move(pick, rack) => for machine in one_of(members, pick) { @move(machine, rack.name) }
  }

  @check()
  @check_row()
  @check_summary()
  @check_racks()
}

// A move is refused if it would break the rule on racks, and otherwise only if some node is behind.
fn Audit.move(edit self, machine: Machine, rack: Str) {
  var moved = copy self
  moved.racks[machine] = rack
  moved.names.push_unique(rack)
  breaks_rule = @cluster.operator.layout.placement.loads.any(
    (group, _) => moved.rack_count(group.members()) < 3
  ) or @had_three_racks.any(block => moved.racks_with_failed(block) < 3)

  moved.cluster.move(machine, rack) catch refusal {
    expect breaks_rule == (refusal is not :old_news)
    expect breaks_rule
      or @cluster.nodes.any((_, node) => node.view.heard < @cluster.operator.changes.size)
    return
  }

  expect not breaks_rule and holders_on_disk(moved.cluster) == @holders
  self = moved
}

fn one_of(machines: [Machine], pick: u8) -> List<Machine> {
  if machines.is_empty() { [] } else { [machines[Int(pick) % machines.size]] }
}

const no_racks: List<Step> = [:join(6)]
const four_racks: List<Step> = RackName.all.map(rack => Step.join_rack(2, rack))
const slow = Faults { loss: 15, repeats: 40, delay: 8 }

// The machines of `start` join, eight blocks are written, and then the story begins.
fn audit_story(start: [Step], policy: Policy, faults: Faults, seed: u64, story: [Step]) {
  var audit = Audit { cluster: Cluster(Settings { policy, faults, rate: 2, seed }) }
  for step in start { audit.act(step) }
  audit.cluster.write(8)
  audit.check()
  for step in story { audit.act(step) }
  audit.finish()
}

// The nearest step that names no rack.
fn Step.without_racks(self) -> Step {
  match self {
    :join_rack(count, _) => :join(count)
    :destroy_rack(rack) => :destroy(u8(Int(rack)))
    :retire_rack(rack) => :retire(u8(Int(rack)))
    :cut_rack(rack) => :cut(u8(Int(rack)))
    :move(pick, _) => :run(pick)
    else => self
  }
}

test "the rules hold at every moment of any story" (
  seats: Few,
  room: Few,
  seed: u64,
  story: Story,
) {
  set_time_limit(120s)
  policy = Policy { seats: u32(seats), room: u32(room * 2) }
  audit_story(no_racks, policy, rough, seed, story.map(step => step.without_racks()))
}

test "the rules hold at every moment of any story with racks" (
  seats: Few,
  room: Few,
  seed: u64,
  story: Story,
) {
  set_time_limit(120s)
  audit_story(four_racks, Policy { seats: u32(seats), room: u32(room * 2) }, rough, seed, story)
}

// Generated stories are mostly short. These are long, and change the groups again while copies
// and confirmations from earlier changes are still on their way.
test "the rules hold through constant change on a slow network" {
  set_time_limit(120s)
  seed = each(0..40)
  var rng = random.new(seed), story = List<Step>()
  for _ in 0..40 {
    pick = u8(rng.below(256))
    changes: List<Step> = [
      :join(1),
      :join(1),
      :retire(pick),
      :retire(pick),
      :write(1),
      :cut(pick),
      :heal,
    ]
    story.push(
      if seed % 2 == 1 and rng.below(8) == 0 {
        :destroy(pick)
      } else {
        changes[rng.below(changes.size)]
      }
    )
    story.push(:run(u8(rng.below(64))))
  }

  audit_story(no_racks, Policy { seats: 2, room: 6 }, slow, u64(seed), story)
}

test "the rules hold while whole racks come and go on a slow network" {
  set_time_limit(120s)
  seed = each(0..30)
  var rng = random.new(seed), story = List<Step>()
  for _ in 0..25 {
    rack = RackName.all[rng.below(4)]
    changes: List<Step> = [
      :join_rack(1, rack),
      :join_rack(1, rack),
      :join_rack(2, rack),
      :retire_rack(rack),
      :destroy_rack(rack),
      :cut_rack(rack),
      :retire(u8(rng.below(256))),
      :write(2),
      :heal,
    ]
    story.extend([changes[rng.below(changes.size)], :run(u8(rng.below(64)))])
  }

  audit_story(four_racks, Policy { seats: 2, room: 6 }, slow, u64(seed), story)
}

test "the rules hold while machines move between racks on a slow network" {
  set_time_limit(120s)
  seed = each(0..30)
  var rng = random.new(seed), story = List<Step>()
  for _ in 0..25 {
    (pick, rack) = (u8(rng.below(256)), RackName.all[rng.below(4)])
    changes: List<Step> = [
      :join_rack(1, rack),
      :join_rack(1, rack),
      :retire(pick),
      :retire(pick),
      :destroy(pick),
      :cut(pick),
      :write(2),
      :heal,
    ]
    story.push(changes[rng.below(changes.size)])
    for _ in 0..4 {
      story.push(:move(u8(rng.below(256)), RackName.all[rng.below(4)]))
    }

    story.push(:run(u8(rng.below(64))))
  }

  audit_story(four_racks, Policy { seats: 1, room: 6 }, slow, u64(seed), story)
}

// Generated stories seldom recover from a failure, and then try moves while a block is between
// groups.
test "the rules hold while machines fail, are replaced and move, time after time" {
  set_time_limit(120s)
  seed = each(0..40)
  var rng = random.new(seed), story: List<Step> = [:settle]
  for _ in 0..8 {
    story.extend([:destroy(u8(rng.below(256))), :join_rack(2, RackName.all[rng.below(4)])])
    story.push(if rng.below(2) == 0 { :settle } else { :run(u8(rng.below(64))) })
    for _ in 0..2 {
      pick = u8(rng.below(256))
      changes: List<Step> = [:retire(pick), :retire(pick), :destroy(pick), :cut(pick)]
      story.push(changes[rng.below(changes.size)])
      for _ in 0..4 {
        story.push(:move(u8(rng.below(256)), RackName.all[rng.below(4)]))
      }

      story.push(:run(u8(rng.below(32))))
    }
  }

  audit_story(four_racks, Policy { seats: 1, room: 6 }, rough, u64(seed), story)
}

test "the rules and the figures hold for a thousand blocks" {
  set_time_limit(120s)
  var audit = Audit { cluster: loaded(9, 1000, Policy { seats: 1, room: 500 }) }
  audit.check()
  for step in [Step.destroy(0), :retire(3), :join(2), :destroy_holders(2)] {
    audit.act(step)

    // Checking after each packet would be too slow at this size, so the peak is taken on trust.
    // These are bare ticks on purpose: no block is restored until `finish`, so every failure
    // counts.
    while not audit.cluster.is_settled() {
      expect audit.cluster.now < 20_000
      for _ in 0..50 { audit.cluster.tick() }
      audit.peak = audit.cluster.peak
      audit.check()
      audit.check_row()
    }
  }

  audit.finish()
}
