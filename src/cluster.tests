import ./report { Risk }
import ./trio { Trio }

const rough = Faults { loss: 20, repeats: 10, delay: 4 }

fn Cluster.settle(edit self) -> ignorable Int {
  start = @now
  while not @is_settled() {
    expect @now - start < 20_000
    @tick()
  }

  @note_restored_blocks()
  @now - start
}

fn Cluster.run(edit self, ticks: Int) {
  for _ in 0..ticks { @tick() }
  @note_restored_blocks()
}

fn Cluster.spread_news(edit self) {
  for id in @nodes.keys() { @deliver_news(id, 0, @operator.changes) }
}

fn loaded(machines: u32, blocks: u32, policy: Policy, seed: u64 = 1) -> Cluster {
  var cluster = Cluster(Settings { policy, faults: rough, rate: 2, seed })
  cluster.join(machines)
  cluster.write(blocks)
  cluster.settle()
  cluster.reset_peak()
  cluster
}

test "of all the trios that could fail, just the reported ones destroy data" {
  cluster = loaded(7, 20, Policy { seats: 2, room: 10 })
  expect cluster.census.fatal_count() == 5 and cluster.copied == 40

  for a in 1..=7 {
    for b in a + 1..=7 {
      for c in b + 1..=7 {
        var trial = copy cluster
        trial.destroy([a, b, c])
        trial.settle()
        expect trial.census.lost_count() == (cluster.census.at_stake.get(Trio(a, b, c)) else 0)
      }
    }
  }
}

test "a repair into other groups passes through temporary trios, which the peak counts" {
  var cluster = loaded(9, 30, Policy { seats: 1, room: 15 })
  cluster.destroy([9])
  expect cluster.census.fatal_count() == 2 and cluster.census.fragile_count() == 10
  cluster.settle()
  expect cluster.census.at_stake == Map.of_pairs([(Trio(1, 2, 3), 15), (Trio(4, 5, 6), 15)])
  expect cluster.peak > 3
}

test "a retiring machine keeps its copies while their replacement is cut off" {
  var cluster = loaded(3, 5, Policy { seats: 1, room: 10 })
  cluster.retire([3])
  cluster.join(1)
  cluster.cut([4])
  for _ in 0..500 { cluster.tick() }
  expect not cluster.is_settled() and cluster.census.at_stake == Map.of_pairs([(Trio(1, 2, 3), 5)])

  cluster.heal()
  cluster.settle()
  expect cluster.census.at_stake == Map.of_pairs([(Trio(1, 2, 4), 5)])
  expect cluster.nodes.keys() == [1, 2, 4]
}

test "a lone survivor's blocks are restored once there are machines for a group" {
  var cluster = loaded(3, 5, Policy { seats: 1, room: 10 })
  cluster.destroy([1, 3])
  cluster.settle()
  expect cluster.census.fragile_count() == 5
  cluster.join(2)
  cluster.settle()
  expect cluster.census.at_stake == Map.of_pairs([(Trio(2, 4, 5), 5)])
}

test "lost blocks take up no room, and get no group" {
  var cluster = loaded(9, 30, Policy { seats: 1, room: 10 })
  cluster.destroy([7, 8, 9])
  cluster.settle()
  expect cluster.census.lost_count() == 10
  expect cluster.operator.layout.placement.loads.keys() == [Trio(1, 2, 3), Trio(4, 5, 6)]
}

test "a block whose last copy is in the mail isn't written off" {
  faults = Faults { loss: 0, repeats: 0, delay: 1 }
  var cluster = Cluster(Settings { policy: Policy { seats: 1, room: 1 }, faults, rate: 1, seed: 1 })
  cluster.join(3)
  cluster.write(1)
  while cluster.network.copies_in_flight().is_empty() { cluster.tick() }

  cluster.destroy(copy cluster.census.holders[0])
  expect cluster.census.lost_count() == 1 and cluster.operator.written_off.is_empty()
  cluster.join(1)
  cluster.settle()
  expect cluster.census.lost_count() == 0 and cluster.census.fatal_count() == 1
}

test "a cluster isn't settled while a block's last copy is in the mail" {
  faults = Faults { loss: 0, repeats: 0, delay: 1 }
  var cluster = Cluster(Settings { policy: Policy { seats: 1, room: 1 }, faults, rate: 1, seed: 1 })
  cluster.join(3)
  cluster.write(1)
  while cluster.network.copies_in_flight().is_empty() { cluster.tick() }
  cluster.destroy(copy cluster.census.holders[0])

  // The news of the failure overtakes the copy, so no node has anything to do.
  cluster.spread_news()
  expect cluster.nodes.all((_, node) => node.is_idle()) and not cluster.is_settled()

  // The copy arrives too late, and is written off.
  cluster.tick()
  expect cluster.operator.written_off.has(0)
  cluster.spread_news()
  expect cluster.is_settled()
}

test "a block that's lost in the mail leaves its room to a write" {
  faults = Faults { loss: 0, repeats: 0, delay: 1 }
  var cluster = Cluster(Settings { policy: Policy { seats: 1, room: 1 }, faults, rate: 1, seed: 1 })
  cluster.join(4)
  cluster.write(1)
  while cluster.network.copies_in_flight().is_empty() { cluster.tick() }
  holders = copy cluster.census.holders[0]
  cluster.cut(holders)
  cluster.destroy(holders)
  cluster.settle()
  expect cluster.census.lost_count() == 1
  expect cluster.write(2) fails :no_room(1)
  expect cluster.write(1) succeeds
}

test "a second cut adds to the same side, and a write reaches across it only if it has to" {
  var cluster = loaded(3, 0, Policy { seats: 1, room: 60 })
  cluster.cut([1])
  cluster.cut([2])
  cluster.write(30)
  for _ in 0..200 { cluster.tick() }
  expect cluster.copied == 0 and cluster.nodes.map((_, node) => node.disk.size) == [0, 0, 30]

  // Now each machine gets blocks, which it can't copy until it hears of them.
  cluster.cut([3])
  cluster.write(30)
  for _ in 0..200 { cluster.tick() }
  expect cluster.census.holders[30..].all(holders => holders.size == 1)
  expect Set.of(cluster.census.holders[30..]).size == 3
}

test "a cut changes no block's group, and moves only the blocks that would start beyond it" {
  var plain = loaded(6, 0, Policy { seats: 2, room: 10 }), split = copy plain
  cut_off = [1, 2, 3, 4, 5, 6].filter(_ => each(true, false))
  split.cut(cut_off)
  plain.write(40)
  split.write(40)

  homes = split.operator.layout.placement.homes
  expect homes == plain.operator.layout.placement.homes
  for block, home in homes {
    group = home.group else panic("it was written")
    usual = plain.census.holders[block][0]
    lowest = group.members().filter(member => not cut_off.has(member)).min()
    expect split.census.holders[block]
      == [if cut_off.has(usual) { lowest else usual } else { usual }]
  }
}

test "a retiring machine runs while it holds a waiting block, and the cluster settles anyway" {
  var cluster = loaded(3, 5, Policy { seats: 1, room: 10 })
  cluster.retire([3])
  cluster.settle()
  expect cluster.nodes.has(3) and cluster.census.at_stake == Map.of_pairs([(Trio(1, 2, 3), 5)])
}

test "an empty machine doesn't stop until it hears that it's retiring" {
  var cluster = loaded(4, 0, Policy { seats: 1, room: 10 })
  cluster.cut([4])
  cluster.retire([4])
  for _ in 0..200 { cluster.tick() }
  expect cluster.nodes.has(4)
  cluster.heal()
  cluster.settle()
  expect not cluster.nodes.has(4)
}

test "more seats mean more fatal trios, more partners and a faster repair" {
  var few = loaded(30, 900, Policy { seats: 1, room: 90 })
  var many = loaded(30, 900, Policy { seats: 6, room: 15 })
  expect few.census.fatal_count() == 10 and many.census.fatal_count() == 60
  expect few.census.partner_count(1) == 2 and many.census.partner_count(1) == 12

  few.destroy([1])
  many.destroy([1])
  expect many.settle() < few.settle()
}

test "impossible commands are refused" {
  var cluster = loaded(4, 1, Policy { seats: 1, room: 2 })
  expect cluster.write(8) fails :no_room(7)
  expect cluster.destroy([1, 5]) fails :unknown(5)
  expect cluster.destroy([1, 2, 3, 4, 5]) fails :unknown(5)
  expect cluster.cut([0]) fails :unknown(0)
  expect cluster.nodes.size == 4

  cluster.destroy([1])
  cluster.retire([2])
  expect cluster.destroy([1]) fails :has_failed(1)
  expect cluster.retire([2]) fails :has_left(2)
}

// Checks the rules after every packet, by looking at the disks and not at the census.
type Audit {
  cluster: Cluster,
  // Each block's holders when last checked, and those that failed with it and still count.
  holders: List<List<Machine>> = [],
  failed_copies: Map<Block, List<Machine>> = Map(),
  // All that each failed machine held.
  failed_with: Map<Machine, Set<Block>> = Map(),
  // The latest home for which each block has been dropped.
  dropped_for: Map<Block, Home> = Map(),
  // The rack that each machine was told to join or move to, if any, and all that were ever named.
  racks: Map<Machine, Text> = Map(),
  names: List<Text> = [],
  // The blocks that have had copies in three racks.
  had_three_racks: Set<Block> = Set(),
  // For each block that a settle has left in three racks, the holders that have failed since.
  failed_since: Map<Block, List<Machine>> = Map(),
  peak: Int = 0,
}

fn holders_on_disk(cluster: Cluster) -> List<List<Machine>> {
  var holders = List.filled(cluster.operator.layout.placement.homes.size, List<Machine>())
  for id, node in cluster.nodes {
    for block, replica in node.disk {
      expect replica.contents == contents_of(block)
      holders[block].push(id)
    }
  }

  holders.map(machines => machines.sorted())
}

fn Audit.check(edit self) {
  holders = holders_on_disk(@cluster)
  fatal = Set.of(holders.filter(machines => machines.size == 3)).size
  @peak = max(@peak, fatal)
  expect @cluster.census.fatal_count() == fatal and @cluster.peak == @peak

  // A drop leaves copies in three racks, counting those that failures have destroyed.
  for block, before in @holders {
    gone = before.filter(machine => not holders[block].has(machine))
    died = gone.filter(machine => @cluster.failed.has(machine))
    @failed_copies.get_or_insert(block, []).extend(died)
    for machine in died { @failed_with.get_or_insert(machine, Set()).add(block) }
    if edit @failed_since.get(block) is some(failed) { failed.extend(died) }
    for dropper in gone.filter(machine => not @cluster.failed.has(machine)) {
      // A retiring machine may have stopped by now, if this isn't checking after every packet.
      if @cluster.nodes.get(dropper) is some(node)
          and node.home(block).version > (@dropped_for.get(block)?.version else 0) {
        @dropped_for[block] = node.home(block)
      }

      // A drop on the word of machines that have failed can make their copies count again.
      if @rack_count(holders[block] + @failed_copies[block]) < 3 {
        group = @dropped_for[block].group else panic("it had one")
        for member in group.members().filter(machine => @cluster.failed.has(machine)) {
          expect @failed_with[member].has(block)
          @failed_copies[block].push_unique(member)
        }
      }

      expect @rack_count(holders[block] + @failed_copies[block]) >= 3
    }
  }

  // Nor does anything else take a block out of three racks.
  for block, machines in holders {
    if @rack_count(machines + (@failed_copies.get(block) else [])) >= 3 {
      @had_three_racks.add(block)
    } else {
      expect not @had_three_racks.has(block)
    }
  }

  // Whatever failed before a settle, it takes three racks' failures after it to lose a block.
  for block, failed in @failed_since { expect @rack_count(holders[block] + failed) >= 3 }

  expect @cluster.operator.written_off.all(block => holders[block].is_empty())
  expect @cluster.operator.layout.placement.loads.all(
    (group, _) => @rack_count(group.members()) == 3
  )
  @holders = holders
}

fn Audit.rack_count(self, machines: [Machine]) -> Int {
  named = machines.filter_map(machine => copy @racks.get(machine))
  Set.of(named).size + machines.size - named.size
}

// Works out the printed figures from the disks.
fn Audit.check_row(self) {
  holders = holders_on_disk(@cluster)
  groups = @cluster.operator.layout.placement.loads.keys()
  fatal = Set.of(holders.filter(machines => machines.size == 3))
  temporary = fatal.count(machines => not groups.any(group => machines == group.members()[..]))
  running = @cluster.nodes.keys()
  partners = running.map(machine => {
    running.count(
      other => other != machine and holders.any(each => each.has(machine) and each.has(other))
    )
  })

  fewest = partners.min() else 0
  most = partners.max() else 0

  expect report.row(@cluster, "").words().list()[1..9].join(" ")
    == [
      "{running.size} {groups.size} {fatal.size} {temporary} {@peak}",
      if fewest == most { "{most}" } else { "{fewest}-{most}" },
      "{holders.count(machines => 0 < machines.size < 3)}",
      "{holders.count(machines => machines.is_empty())}",
    ].join(" ")
}

// However a run ends, the summary tells of every block that has fewer than three copies.
fn Audit.check_summary(self) {
  holders = holders_on_disk(@cluster)
  fragile = holders.count(machines => 0 < machines.size < 3)
  lost = holders.count(machines => machines.is_empty())
  var expected = List<Text>()
  if fragile > 0 {
    expected.push("Fragile blocks, with one or two copies: {fragile} of {holders.size}.")
  }

  if lost > 0 { expected.push("Blocks lost: {lost} of {holders.size}.") }
  expect report.summary(@cluster, @cluster.peak)
      .filter(line => line.starts_with("Fragile") or line.starts_with("Blocks lost"))
    == expected
}

fn Audit.tick(edit self) {
  @cluster.begin_tick()
  while @cluster.deliver_next() { @check() }
  @cluster.end_tick()
}

// As a `run` or a `settle` ends, a block that's in three racks has been restored.
fn Audit.note_restored_blocks(edit self) {
  @cluster.note_restored_blocks()
  for block, holders in holders_on_disk(@cluster) {
    if @rack_count(holders) >= 3 { @failed_copies[block] = [] }
  }
}

fn Audit.settle(edit self) {
  @cluster.heal()
  deadline = @cluster.now + 20_000
  while not @cluster.is_settled() {
    expect @cluster.now < deadline
    @tick()
  }

  @note_restored_blocks()
  for block, holders in holders_on_disk(@cluster) {
    if @rack_count(holders) >= 3 { @failed_since[block] = [] }
  }
}

// On a healed network, all nodes come to agree, and each surviving block ends up on just its group.
fn Audit.finish(edit self) {
  @settle()
  settled = holders_on_disk(@cluster)
  for _ in 0..50 { @tick() }
  expect holders_on_disk(@cluster) == settled

  layout = @cluster.operator.layout
  expect @cluster.nodes.all((_, node) => node.view.layout.placement.homes == layout.placement.homes)
  for block, machines in settled {
    expect @cluster.operator.written_off.has(block) == machines.is_empty()
    if machines.is_empty() { continue }
    if layout.placement.homes[block].group is some(group) {
      expect machines == group.members()[..]
    } else {
      expect layout.spare_room() == 0
    }
  }
}

type Few = Int where 1 <= it <= 3

type Step =
  | join(Few)
  | write(Few)
  | destroy(u8)
  | destroy_holders(u8)  // All of one block's, at once.
  | retire(u8)
  | cut(u8)
  | heal
  | rebalance
  | run(u8)
  | settle  // After a heal.

type Story = List<Step> where it.size <= 30

fn Audit.act(edit self, step: Step) {
  running = @cluster.nodes.keys()
  members = copy @cluster.operator.layout.members
  match step {
    :join(count) => @cluster.join(u32(count))
    :write(count) => @cluster.write(u32(count)) catch :no_room(_) | :too_few_racks {}
    :destroy(pick) => @cluster.destroy(one_of(running, pick))
    :destroy_holders(pick) =>
      @cluster.destroy(copy @cluster.census.holders[Int(pick) % @cluster.census.holders.size])
    :retire(pick) => @cluster.retire(one_of(members, pick))
    :cut(pick) => @cluster.cut(one_of(running, pick))
    :heal => @cluster.heal()
    :rebalance => @cluster.join(0)
    :run(ticks) => {
      for _ in 0..ticks % 64 { @tick() }
      @note_restored_blocks()
    }
    :settle => @settle()
  }

  @check()
  @check_row()
  @check_summary()
}

fn one_of(machines: [Machine], pick: u8) -> List<Machine> {
  if machines.is_empty() { [] } else { [machines[Int(pick) % machines.size]] }
}

fn audit_story(policy: Policy, faults: Faults, seed: u64, story: [Step]) {
  var audit = Audit { cluster: Cluster(Settings { policy, faults, rate: 2, seed }) }
  audit.cluster.join(6)
  audit.cluster.write(8)
  for step in story { audit.act(step) }
  audit.finish()
}

test "the rules hold at every moment of any story" (
  seats: Few,
  room: Few,
  seed: u64,
  story: Story,
) {
  set_time_limit(120s)
  audit_story(Policy { seats: u32(seats), room: u32(room * 2) }, rough, seed, story)
}

// Generated stories are mostly short. These are long, and change the groups again while copies
// and confirmations from earlier changes are still on their way.
test "the rules hold through constant change on a slow network" {
  set_time_limit(120s)
  seed = each(0..40)
  var rng = random.new(seed), story = List<Step>()
  for _ in 0..40 {
    pick = u8(rng.below(256))
    changes: List<Step> = [
      :join(1),
      :join(1),
      :retire(pick),
      :retire(pick),
      :write(1),
      :cut(pick),
      :heal,
    ]
    story.push(
      if seed % 2 == 1 and rng.below(8) == 0 {
        :destroy(pick)
      } else {
        changes[rng.below(changes.size)]
      }
    )
    story.push(:run(u8(rng.below(64))))
  }

  audit_story(
    Policy { seats: 2, room: 6 },
    Faults { loss: 15, repeats: 40, delay: 8 },
    u64(seed),
    story,
  )
}

test "the rules and the figures hold for a thousand blocks" {
  set_time_limit(120s)
  var audit = Audit { cluster: loaded(9, 1000, Policy { seats: 1, room: 500 }) }
  audit.check()
  for step in [Step.destroy(0), :retire(3), :join(2), :destroy_holders(2)] {
    audit.act(step)

    // Checking after each packet would be too slow at this size, so the peak is taken on trust.
    while not audit.cluster.is_settled() {
      expect audit.cluster.now < 20_000
      for _ in 0..50 { audit.cluster.tick() }
      audit.peak = audit.cluster.peak
      audit.check()
      audit.check_row()
    }
  }

  audit.finish()
}

type RackName = a | b | c | d

type RackStep =
  | join(Few, RackName)
  | destroy(RackName)
  | retire(RackName)
  | cut(RackName)
  | move(u8, RackName)
  | other(Step)

type RackStory = List<RackStep> where it.size <= 30

fn Audit.act_on_racks(edit self, step: RackStep) {
  match step {
    :join(count, rack) => {
      for index in 1..=count { @racks[@cluster.joined + index] = rack.name }
      @names.push_unique(rack.name)
      @cluster.join(u32(count), rack.name)
    }
    :destroy(rack) => @cluster.destroy_racks([rack.name]) catch :none_running(_) {}
    :retire(rack) => @cluster.retire_racks([rack.name]) catch :none_serving(_) {}
    :cut(rack) => @cluster.cut_racks([rack.name]) catch :none_running(_) {}
    :move(pick, rack) => for machine in one_of(@cluster.operator.layout.members, pick) {
      @move(machine, rack.name)
    }
    :other(plain) => @act(plain)
  }

  @check()
  @check_racks()
}

// A move is refused if it would break the rule on racks, and otherwise only if some node is behind.
fn Audit.move(edit self, machine: Machine, rack: Str) {
  var moved = copy self
  moved.racks[machine] = rack
  moved.names.push_unique(rack)
  breaks_rule = @cluster.operator.layout.placement.loads.any(
    (group, _) => moved.rack_count(group.members()) < 3
  )
    or @had_three_racks.any(
      block => moved.rack_count(@holders[block] + (@failed_copies.get(block) else [])) < 3
    )

  moved.cluster.move(machine, rack) catch refusal {
    expect breaks_rule == (refusal is not :old_news)
    expect breaks_rule
      or @cluster.nodes.any((_, node) => node.view.heard < @cluster.operator.changes.size)
    return
  }

  expect not breaks_rule and holders_on_disk(moved.cluster) == @holders
  self = moved
}

// Works out each rack's row from the disks, and by failing that rack in a copy of the cluster.
fn Audit.check_racks(self) {
  rows = report.listing(@cluster, :racks).lines()[1..].map(line => line.words().list().join(" "))
  expect rows == @names.map(name => {
    machines = @cluster.nodes.keys().filter(machine => @racks.get(machine) == name)
    copies = @holders.sum(holders => holders.count(holder => machines.has(holder)))
    var trial = copy @cluster
    if not machines.is_empty() { trial.destroy_racks([name]) }
    "{name} {machines.size} {copies} {Risk(trial).lost - Risk(@cluster).lost}"
  })
}

fn audit_rack_story(policy: Policy, faults: Faults, seed: u64, story: [RackStep]) {
  var audit = Audit { cluster: Cluster(Settings { policy, faults, rate: 2, seed }) }
  for rack in RackName.all { audit.act_on_racks(:join(2, rack)) }
  audit.cluster.write(8)
  audit.check()
  for step in story { audit.act_on_racks(step) }
  audit.finish()
}

test "the rules hold at every moment of any story with racks" (
  seats: Few,
  room: Few,
  seed: u64,
  story: RackStory,
) {
  set_time_limit(120s)
  audit_rack_story(Policy { seats: u32(seats), room: u32(room * 2) }, rough, seed, story)
}

test "the rules hold while whole racks come and go on a slow network" {
  set_time_limit(120s)
  seed = each(0..30)
  var rng = random.new(seed), story = List<RackStep>()
  for _ in 0..25 {
    rack = RackName.all[rng.below(4)]
    changes: List<RackStep> = [
      :join(1, rack),
      :join(1, rack),
      :join(2, rack),
      :retire(rack),
      :destroy(rack),
      :cut(rack),
      :other(:retire(u8(rng.below(256)))),
      :other(:write(2)),
      :other(:heal),
    ]
    story.extend([changes[rng.below(changes.size)], :other(:run(u8(rng.below(64))))])
  }

  audit_rack_story(
    Policy { seats: 2, room: 6 },
    Faults { loss: 15, repeats: 40, delay: 8 },
    u64(seed),
    story,
  )
}

test "the rules hold while machines move between racks on a slow network" {
  set_time_limit(120s)
  seed = each(0..30)
  var rng = random.new(seed), story = List<RackStep>()
  for _ in 0..25 {
    (pick, rack) = (u8(rng.below(256)), RackName.all[rng.below(4)])
    changes: List<RackStep> = [
      :join(1, rack),
      :join(1, rack),
      :other(:retire(pick)),
      :other(:retire(pick)),
      :other(:destroy(pick)),
      :other(:cut(pick)),
      :other(:write(2)),
      :other(:heal),
    ]
    story.push(changes[rng.below(changes.size)])
    for _ in 0..4 {
      story.push(:move(u8(rng.below(256)), RackName.all[rng.below(4)]))
    }

    story.push(:other(:run(u8(rng.below(64)))))
  }

  audit_rack_story(
    Policy { seats: 1, room: 6 },
    Faults { loss: 15, repeats: 40, delay: 8 },
    u64(seed),
    story,
  )
}

// Generated stories seldom recover from a failure, and then try moves while a block is between
// groups.
test "the rules hold while machines fail, are replaced and move, time after time" {
  set_time_limit(120s)
  seed = each(0..40)
  var rng = random.new(seed), story: List<RackStep> = [:other(:settle)]
  for _ in 0..8 {
    story.extend([:other(:destroy(u8(rng.below(256)))), :join(2, RackName.all[rng.below(4)])])
    story.push(:other(if rng.below(2) == 0 { :settle } else { :run(u8(rng.below(64))) }))
    for _ in 0..2 {
      pick = u8(rng.below(256))
      changes: List<Step> = [:retire(pick), :retire(pick), :destroy(pick), :cut(pick)]
      story.push(:other(changes[rng.below(changes.size)]))
      for _ in 0..4 {
        story.push(:move(u8(rng.below(256)), RackName.all[rng.below(4)]))
      }

      story.push(:other(:run(u8(rng.below(32)))))
    }
  }

  audit_rack_story(Policy { seats: 1, room: 6 }, rough, u64(seed), story)
}

test "any two racks can fail at any moment of a move, and nothing is lost" {
  policy = Policy { seats: 1, room: 12 }
  var cluster = Cluster(Settings { policy, faults: rough, rate: 2, seed: 1 })
  for rack in ["a", "b", "c"] { cluster.join(2, rack) }
  cluster.write(20)
  cluster.settle()
  cluster.retire([1, 4])
  cluster.join(2, "d")
  cluster.join(1, "a")

  pairs: List<List<Text>> = [["a", "b"], ["a", "c"], ["a", "d"], ["b", "c"], ["b", "d"], ["c", "d"]]
  while not cluster.is_settled() {
    for pair in pairs {
      var trial = copy cluster
      trial.destroy_racks(pair)
      trial.settle()
      expect trial.census.lost_count() == 0
    }

    cluster.tick()
  }

  expect cluster.copied > 60
}

// One machine in each of these racks, with one block that has settled on the first three.
fn one_block_in(racks: [Str]) -> Cluster {
  faults = Faults { loss: 0, repeats: 0, delay: 1 }
  var cluster = Cluster(Settings { policy: Policy { seats: 1, room: 1 }, faults, rate: 1, seed: 1 })
  for rack in racks { cluster.join(1, rack) }
  cluster.write(1)
  cluster.settle()
  cluster
}

test "a move to a machine's own rack isn't even news, and nor is a refused one" {
  var cluster = one_block_in(["a", "b", "c"])
  cluster.move(1, "a")
  expect cluster.move(1, "b") fails :crowds_group(Trio(1, 2, 3), "b")
  expect cluster.is_settled()

  cluster.move(1, "d")
  expect not cluster.is_settled()
}

test "two holders of a block can't be brought together, though they're no longer a group" {
  var cluster = one_block_in(["a", "b", "c", "d", "e", "f"])
  [a, b, c] = cluster.census.holders[0].sorted() else panic("it has three copies")
  cluster.retire([c])
  :named(rack) = copy cluster.operator.layout.racks.of(each(b, c)) else panic("it has a name")
  expect cluster.move(a, rack) fails :crowds_block([a, b, c])

  cluster.settle()
  expect cluster.move(a, rack) succeeds
}

test "a copy that failed counts for its rack until the block has been restored" {
  var cluster = one_block_in(["a", "b", "c"])
  cluster.destroy([3])
  cluster.settle()
  expect cluster.move(1, each("b", "c")) fails :crowds_block([1, 2, 3])

  cluster.join(1, "d")
  cluster.settle()
  expect cluster.move(1, "c") succeeds
}

test "two holders can share a rack if the block is still in three" {
  var cluster = one_block_in(["a", "b", "c"])
  cluster.retire([3])
  cluster.join(1, "d")
  while cluster.census.holders[0].size < 4 { cluster.tick() }
  expect cluster.move(4, "c") succeeds
}

test "two holders can share a rack if the block never was in three" {
  var cluster = loaded(3, 0, Policy { seats: 1, room: 9 })
  cluster.cut([3])
  cluster.write(9)
  for _ in 0..200 { cluster.tick() }
  cluster.destroy([3])
  for machine in [1, 2] { cluster.move(machine, "a") }
  expect cluster.only_in("a") == cluster.copied and cluster.copied > 0
}

test "a move is refused while nodes could still copy a block to a group that it would crowd" {
  var cluster = one_block_in(["a", "b", "c"])
  cluster.retire([3])
  cluster.join(1, "d")
  if each(true, false) {
    cluster.spread_news()
  } else {
    for id in 1..=4 {
      cluster.network.send(:news(id, 0, cluster.operator.changes), cluster.now)
    }
  }

  // The group 1 2 4 is gone before machine 4 has a copy, but nobody has heard so.
  cluster.retire([2])
  expect cluster.move(4, "b") fails :old_news
  expect cluster.move(4, "c") succeeds

  cluster.tick()
  cluster.cut([1, 2, 3, 4])
  for _ in 0..50 { cluster.tick() }
  expect cluster.census.holders[0].sorted() == [1, 2, 4]
}

test "a copy that could go on old news doesn't count as a block's third rack" {
  var cluster = one_block_in(["a", "b", "c"])
  cluster.retire([3])
  cluster.join(1, "d")
  cluster.spread_news()
  cluster.cut([3])

  // Machine 3 still means to leave the block to 1 2 4, which has since left it to 1 2 5.
  cluster.retire([4])
  cluster.join(1, "e")
  for _ in 0..100 { cluster.tick() }
  expect cluster.census.holders[0].sorted() == [1, 2, 3, 5]
  cluster.retire([2])
  expect cluster.move(5, "b") fails :old_news

  cluster.heal()
  cluster.settle()
  expect cluster.move(5, "b") succeeds
}

test "old news doesn't hold up a move if no drop could come of it" {
  var cluster = one_block_in(["a", "b", "c"])
  cluster.cut([3])
  cluster.retire([3])
  cluster.join(1, "d")
  for _ in 0..100 { cluster.tick() }
  expect cluster.move(1, "c") succeeds
}

test "a block is restored though one of its holders is cut off, and hasn't heard of the failure" {
  var cluster = one_block_in(["a", "b", "c"])
  cluster.cut([1])
  cluster.destroy([3])
  cluster.join(1, "d")
  cluster.run(100)
  cluster.destroy([4])
  expect cluster.move(2, each("a", "d")) fails :crowds_block([1, 2, 4])
  expect cluster.move(2, "c") succeeds
}

test "a failure stops counting for a block that's in three racks, even while it waits" {
  var cluster = one_block_in(["a", "b", "c"])
  cluster.cut([3])
  cluster.retire([3])
  cluster.join(1, "d")
  cluster.run(100)
  cluster.destroy([4])
  cluster.heal()
  cluster.settle()
  expect cluster.operator.layout.waiting.size == 1
  expect cluster.move(1, "b") fails :crowds_block([1, 2, 3])
}

test "failed copies all count until the block's live copies have reached a third rack" {
  var cluster = one_block_in(["a", "b", "c"])
  cluster.destroy([2])
  cluster.destroy([3])
  cluster.join(1, "d")
  cluster.join(1, "e")
  cluster.cut([5])
  cluster.run(100)
  expect cluster.census.holders[0].sorted() == [1, 4]
  cluster.move(1, "c")
  expect cluster.move(4, "b") fails :crowds_block([1, 2, 3, 4])
}

test "a failed copy counts again if an old one is then dropped on its word" {
  var cluster = one_block_in(["a", "b", "c"])
  cluster.retire([3])
  cluster.join(1, "d")
  var next = copy cluster
  while next.census.holds(3, 0) {
    cluster = copy next
    next.tick()
  }

  // Machine 3's last confirmation is in the mail. Until it arrives, the block looks restored.
  cluster.destroy([4])
  cluster.note_restored_blocks()
  expect cluster.keepers(0).sorted() == [1, 2, 3]
  cluster.settle()
  expect cluster.census.holders[0].sorted() == [1, 2]
  expect cluster.move(1, each("b", "d")) fails :crowds_block([1, 2, 4])
}

test "a move is refused while a failed copy in that rack could come to count again" {
  var cluster = one_block_in(["a", "b", "c"])
  cluster.retire([3])
  cluster.join(1, "d")
  cluster.spread_news()
  cluster.cut([3])
  cluster.run(100)

  // Machine 3 still means to leave the block to 1 2 4, and machine 4 leaves it to 1 2 5.
  cluster.retire([4])
  cluster.join(1, "e")
  cluster.run(100)
  cluster.destroy([5])
  cluster.run(100)
  expect cluster.keepers(0).sorted() == [1, 2, 3]
  expect cluster.move(1, "e") fails :old_news

  cluster.heal()
  cluster.settle()
  expect cluster.move(1, "e") succeeds
}

test "a view that's shared is the one that a node would work out, and other nodes keep theirs" {
  // Block 0 starts in the group 1 2 3, moves to 4 5 6, and then moves to 1 2 4.
  policy = Policy { seats: 1, room: 5 }
  var cluster = Cluster(Settings { policy, faults: rough, rate: 2, seed: 1 })
  cluster.join(6)
  cluster.write(1)
  cluster.retire([3])
  cluster.retire([5, 6])
  history = copy cluster.operator.changes
  holder = cluster.census.holders[0][0]

  (heard, ahead, end) = (each(0..=4), each(0..=4), each(0..=4))
  cluster.deliver_news(holder, 0, history[..heard])
  var alone = copy cluster.nodes[holder], own = View(policy), other = View(policy)
  own.hear(0, history[..max(heard, end)])
  alone.adopt(own, 0)
  other.hear(0, history[..ahead])

  cluster.deliver_news(4, 0, history[..ahead])
  cluster.deliver_news(holder, 0, history[..end])
  var helped = copy cluster.nodes[holder]
  expect helped.view.heard == alone.view.heard and helped.home(0) == alone.home(0)
  expect helped.tick(0) == alone.tick(0)
  expect cluster.nodes[4].home(0) == other.home(0)
}
