// The rules for forming and mending groups. A layout depends only on the operator's numbered
// changes, applied in order. So nodes that have heard the same changes agree on every group without
// a vote, and can share one layout (view.stet). Nothing here may depend on chance or on the time.
import ./placement { Placement, Room }
import ./racks { Racks }
import ./seating { Route, Seating }
import ./trio { Block, Machine, Trio }

pub type Seats = u32 where it >= 1

// `seats` is how many groups each machine should sit in.
pub data Policy { seats: Seats, room: Room }

// What the operator can announce.
pub type Change =
  | join(List<Machine>, rack: Text?)  // With no machines, this only rebalances.
  | write(u32)
  | depart(List<Machine>)  // They failed or are retiring, which is all the same to their groups.
  | move(Machine, rack: Text)
  | write_off(Set<Block>)  // These are lost for good, and need no room.

pub type Layout {
  pub readonly seats: Seats,
  // The machines that may sit in groups.
  pub readonly members: List<Machine> = [],
  pub readonly racks: Racks = Racks(),
  // How many groups the members could form. It's kept so that a write needn't count them again.
  allowed_trios: i128 = 0,
  pub readonly placement: Placement,
  // Blocks that lost their group when there was no room anywhere. They keep the copies they have.
  pub readonly waiting: List<Orphan> = [],
  // This is only for proofs. As the program runs, `Operator.written_off` has these blocks.
  pub readonly written_off: ProofOnly<SpecSet<Block>> = proof_only(SpecSet<Block>()),
}
  claim accounts_for_all(@placement, @waiting, @written_off)
  // No group has a machine that has left.
  claim every group, _ in @placement.loads { group.is_among(@members) }
  claim @allowed_trios == @racks.allowed_trios(@members)
  // No group has two machines in one rack.
  claim every group, _ in @placement.loads { @racks.allows(group) }
  claim every pub method {
    if (old self).waits_only_for_room() { @waits_only_for_room() }
  }
  // Only the operator can give up on a block.
  claim every method except [apply, write_off] { identical(@written_off, old @written_off) }
  claim every method { @placement.follows(old @placement) }

pub data Orphan { block: Block, former: Trio }

// No block is forgotten: each has a group, is waiting for one, or is written off, and just one of
// those.
spec fn accounts_for_all(
  placement: Placement,
  waiting: [Orphan],
  written_off: SpecSet<Block>,
) -> Bool {
  every block: Block {
    Int(placement.home(block).group is not none)
        + waiting.count(orphan => orphan.block == block)
        + Int(written_off.has(block))
      == Int(0 <= block < placement.homes.size)
  }
}

pub spec fn Layout.is_waiting(self, block: Block) -> Bool {
  @waiting.count(orphan => orphan.block == block) > 0
}

pub fn Layout.new(policy: Policy) -> Layout {
  Layout { seats: policy.seats, placement: Placement(policy.room) }
}

// Whether it has just the machines, racks and blocks that `earlier` should have after this change.
pub spec fn Layout.reflects(self, change: Change, earlier: Layout) -> Bool {
  written = if change is :write(count) { Int(count) } else { 0 }
  has_racks = match change {
    :join(newcomers, rack) => @racks.adds(newcomers, rack, earlier.racks)
    :move(machine, rack) => @racks.moves(machine, rack, earlier.racks)
    :write(_) | :depart(_) | :write_off(_) => identical(@racks, earlier.racks)
  }

  has_racks
    and @placement.homes.size == earlier.placement.homes.size + written
    and every machine: Machine {
      @members.has(machine) == match change {
        :join(newcomers, _) => earlier.members.has(machine) or newcomers.has(machine)
        :depart(leavers) => earlier.members.has(machine) and not leavers.has(machine)
        :write(_) | :move(_, _) | :write_off(_) => earlier.members.has(machine)
      }
    }
}

pub fn Layout.apply(edit self, change: Change) {
  claim @reflects(change, old self)
  claim every block: Block {
    @written_off.has(block)
      == ((old @written_off).has(block) or (change is :write_off(lost) and lost.has(block)))
  }

  match change {
    :join(machines, rack) => @join(machines, rack)
    :write(count) => @write(count)
    :depart(machines) => @depart(machines)
    // allow(slow-guard): the guard looks through the groups just once for each move that's applied.
    :move(machine, rack) => @move(machine, rack)
    :write_off(blocks) => @write_off(blocks)
  }
}

// `apply` as a value, for claims. To a proof it's none if `apply` doesn't return.
pub fn Layout.after(self, change: Change) -> Layout? {
  claim if result is some(next) {
    next.placement.follows(@placement) and next.placement.homes.size >= @placement.homes.size
  }

  var next = copy self
  next.apply(change)
  next
}

// The layout that these changes lead to.
pub spec fn replay(policy: Policy, changes: [Change]) -> Layout? {
  last = changes.last() else return Layout(policy)
  (try replay(policy, changes[..changes.size - 1])).after(last)
}

pub proof fn replay_raises_versions(policy: Policy, changes: [Change], heard: Int) {
  require 0 <= heard <= changes.size
  decreases changes.size
  claim if replay(policy, changes) is some(later)
      and replay(policy, changes[..heard]) is some(earlier) {
    later.placement.follows(earlier.placement)
      and later.placement.homes.size >= earlier.placement.homes.size
  }

  if heard < changes.size {
    replay_raises_versions(policy, changes[..changes.size - 1], heard)
  }
}

// Whether `changes` are those of `history` from number `first` on, as far as they go.
pub spec fn is_excerpt(first: Int, changes: [Change], history: [Change]) -> Bool {
  0 <= first <= history.size - changes.size
    and identical(changes, history[first..first + changes.size])
}

// How many more blocks could be written, even if that took every allowed trio.
pub fn Layout.spare_room(self) -> i128 {
  @allowed_trios * @placement.room - @placement.loads.values().sum()
}

// There are machines enough for a group, but they're in too few racks.
pub fn Layout.lacks_racks(self) -> Bool { @members.size >= 3 and @racks.sizes(@members).size < 3 }

// Forms only the groups that the larger cluster calls for. Beyond that, newcomers take seats from
// busier machines, which gives them partners at no cost in fatal trios.
fn Layout.join(edit self, newcomers: [Machine], rack: Text?) {
  claim @racks.adds(newcomers, rack, old @racks)
  claim @waits_only_for_room()
  claim @placement.homes.size == old @placement.homes.size

  // Unless blocks were waiting, it forms no more groups than it takes to fill every seat.
  claim if (old @waiting).is_empty() {
    @placement.loads.size <= max(old @placement.loads.size, (@members.size * @seats).ceil_div(3))
  }

  @members.extend(newcomers)
  @racks.add(newcomers, rack)
  @allowed_trios = @racks.allowed_trios(@members)

  var seating = Seating(@members, @racks, @placement.loads.keys())
  while @placement.loads.size * 3 < @members.size * @seats {
    invariant is_seating_of(seating, @placement, @members, @racks)

    if form_group(edit @placement, edit seating, []) is none { break }
  }

  @even_seats()
  groups = @placement.loads.size
  @repair_waiting()

  // Groups that the repairs formed can leave the seats uneven again. If blocks still wait, every
  // allowed trio is a group, so no seat can move.
  if @placement.loads.size > groups and @waiting.is_empty() { @even_seats() }

  @placement.level()
}

// Detours begin only when no seat is left that can go directly.
fn Layout.even_seats(edit self) {
  claim @placement.loads.size == old @placement.loads.size
  claim @placement.places_same_blocks(old @placement)

  var seating = Seating(@members, @racks, @placement.loads.keys())
  for route in [Route.direct, :detour] {
    while seating.next_by(route) is some(handover) {
      invariant is_seating_of(seating, @placement, @members, @racks)
      invariant every group, _ in @placement.loads {
        group.is_among(@members) and @racks.allows(group)
      }

      invariant @placement.loads.size == old @placement.loads.size

      seating.hand_over(handover)
      @placement.transfer(handover.before, handover.after)
    }
  }
}

fn Layout.write(edit self, count: u32) {
  require count <= @spare_room()
  claim @placement.homes.size == old @placement.homes.size + count
  claim if (old self).waits_only_for_room() { @waits_only_for_room() }

  var seating = Seating(@members, @racks, @placement.loads.keys())
  for done in 0..count {
    invariant is_seating_of(seating, @placement, @members, @racks)
    invariant @placement.homes.size == old @placement.homes.size + done
    invariant if (old self).waits_only_for_room() { @waits_only_for_room() }

    group = @placement.emptiest()
      else form_group(edit @placement, edit seating, [])
      else panic("there's spare room")
    block = @placement.add_block()
    @placement.assign(block, group)
  }
}

fn Layout.depart(edit self, machines: [Machine]) {
  claim every machine: Machine {
    @members.has(machine) == ((old @members).has(machine) and not machines.has(machine))
  }

  claim @waits_only_for_room()

  // If the repair made any group, then it filled every group that lost no member.
  claim if any group, _ in @placement.loads { not (old @placement).loads.has(group) } {
    every group, _ in (old @placement).loads {
      machines.any(machine => group.has(machine)) or @placement.loads.get(group) == @placement.room
    }
  }

  @dissolve_groups_with(machines)
  @members.retain(member => not machines.has(member))
  @allowed_trios = @racks.allowed_trios(@members)
  @repair_waiting()
}

fn Layout.dissolve_groups_with(edit self, machines: [Machine]) {
  claim every group, _ in @placement.loads {
    (old @placement).loads.has(group) and not machines.any(machine => group.has(machine))
  }

  claim every group, _ in (old @placement).loads {
    machines.any(machine => group.has(machine)) or @placement.loads.has(group)
  }

  groups = @placement.loads.keys()
  for done, former in groups {
    invariant every group, _ in @placement.loads {
      (old @placement).loads.has(group)
        and (groups[done..].has(group) or not machines.any(machine => group.has(machine)))
    }

    invariant accounts_for_all(@placement, @waiting, @written_off)

    if machines.any(machine => former.has(machine)) {
      blocks = @placement.dissolve(former)
      spec earlier = @waiting
      for at, block in blocks {
        invariant every each: Block {
          @waiting.count(orphan => orphan.block == each)
            == earlier.count(orphan => orphan.block == each) + blocks[..at].count_of(each)
        }

        @waiting.push(Orphan { block, former })
      }
    }
  }
}

// Every group stays as it is, so the move mustn't bring two members of one together.
fn Layout.move(edit self, machine: Machine, rack: Text) {
  require @group_in_the_way(machine, rack) is none
  claim @racks.moves(machine, rack, old @racks)
  claim @waits_only_for_room()
  claim @placement.homes.size == old @placement.homes.size

  // It forms groups and places blocks only to repair those that were waiting.
  claim if (old @waiting).is_empty() { identical(@placement, old @placement) }
  claim fills_before_growing(old @placement, @placement)

  @racks.move(machine, rack)
  @allowed_trios = @racks.allowed_trios(@members)
  @repair_waiting()
}

// The oldest of the machine's groups that has another member in this rack.
pub fn Layout.group_in_the_way(self, machine: Machine, rack: Str) -> Trio? {
  claim (result is not none) == any group, _ in @placement.loads {
    group.has(machine)
      and any other in group.members() { other != machine and @racks.is_in(other, rack) }
  }

  @placement.loads.keys().first_where(group => @racks.would_crowd(group.members(), machine, rack))
}

fn Layout.write_off(edit self, blocks: Set<Block>) {
  claim @waits_only_for_room()
  claim every block: Block {
    @written_off.has(block) == ((old @written_off).has(block) or blocks.has(block))
  }

  for block in blocks {
    invariant @placement.homes.size == old @placement.homes.size
    invariant every each: Block {
      if blocks.has(each) and not _rest.has(each) {
        0 <= each < @placement.homes.size and @placement.home(each).group is none
      } else {
        @placement.home(each) == (old @placement).home(each)
      }
    }

    @placement.unassign(block)
  }

  @written_off = proof_only(@written_off.union(SpecSet.of(blocks.keys())))
  @waiting.retain(orphan => not blocks.has(orphan.block))
  prove every block: Block {
    @waiting.count(orphan => orphan.block == block)
      == if blocks.has(block) { 0 } else { (old @waiting).count(orphan => orphan.block == block) }
  }

  @repair_waiting()
}

// Every allowed trio of these machines is a group, or else there are as many groups as such trios.
spec fn has_every_trio(placement: Placement, members: [Machine], racks: Racks) -> Bool {
  placement.loads.size == racks.allowed_trios(members) or every trio: Trio {
    if trio.is_among(members) and racks.allows(trio) { placement.loads.has(trio) }
  }
}

// No block waits while a group has room, or another group could be formed.
pub spec fn Layout.waits_only_for_room(self) -> Bool {
  @waiting.is_empty() or (@placement.is_full() and has_every_trio(@placement, @members, @racks))
}

// `after` has all of `before`'s groups, and has others only if those are full.
spec fn fills_before_growing(before: Placement, after: Placement) -> Bool {
  (every group, _ in before.loads { after.loads.has(group) })
    and if any group, _ in after.loads { not before.loads.has(group) } {
      every group, _ in before.loads { after.loads.get(group) == after.room }
    }
}

fn Layout.repair_waiting(edit self) {
  claim fills_before_growing(old @placement, @placement)
  claim @waits_only_for_room()
  claim @placement.homes.size == old @placement.homes.size
  claim if (old @waiting).is_empty() { identical(@placement, old @placement) }

  orphans = replace(edit @waiting, [])
  var seating = Seating(@members, @racks, @placement.loads.keys())
  for at, orphan in orphans {
    invariant is_seating_of(seating, @placement, @members, @racks)
    invariant accounts_for_all(@placement, @waiting + orphans[at..], @written_off)
    invariant @placement.follows(old @placement)
    invariant fills_before_growing(old @placement, @placement)
    invariant @waits_only_for_room()

    // Once one block finds no room, neither will the rest.
    if not @waiting.is_empty() or not repair(edit @placement, edit seating, orphan) {
      @waiting.push(orphan)
    }
  }
}

// A repair gives a block a group, and leaves the copying to the nodes. It picks an existing group
// with room. Only if there's none does it mend the block's old group, by replacing the members who
// left. Returns false if every allowed trio is full.
fn repair(edit placement: Placement, edit seating: Seating, orphan: Orphan) -> Bool {
  proved require has_same_groups(seating, placement)
  claim is_seating_of(seating, placement, (old seating).machines, (old seating).racks)

  // While any group has room, the block goes to one that exists, and no group is made.
  claim if not (old placement).is_full() {
    result
      and placement.homes[orphan.block].group is some(group)
      and (old placement).has_room(group)
      and every each: Trio { placement.loads.has(each) == (old placement).loads.has(each) }
  }

  claim result
    or (placement.is_full()
      and has_every_trio(placement, seating.machines, seating.racks)
      and identical(placement, old placement))

  group = placement.nearest(orphan.former)
    else form_group(edit placement, edit seating, orphan.former.members())
    else return false
  placement.assign(orphan.block, group)
  true
}

// Returns none if every allowed trio is a group already. Callers keep one Seating for all the
// groups that they form, since making it takes a look at every group.
fn form_group(edit placement: Placement, edit seating: Seating, survivors: [Machine]) -> Trio? {
  proved require has_same_groups(seating, placement)
  claim is_seating_of(seating, placement, (old seating).machines, (old seating).racks)
  claim if result is some(group) {
    group.is_among(seating.machines)
      and seating.racks.allows(group)
      and not (old placement).loads.has(group)
      and placement.loads.size == (old placement).loads.size + 1
      and every each: Trio {
        placement.loads.get(each) == if each == group { 0 } else { (old placement).loads.get(each) }
      }
  } else {
    identical(placement, old placement)
      and has_every_trio(placement, seating.machines, seating.racks)
  }

  // Without this, the search would try every pair of machines before it gave up.
  if placement.loads.size == seating.racks.allowed_trios(seating.machines) { return none }

  group = try seating.new_group(survivors)
  seating.add(group)
  placement.add_group(group)
  group
}

spec fn has_same_groups(seating: Seating, placement: Placement) -> Bool {
  every group: Trio { seating.groups.has(group) == placement.loads.has(group) }
}

spec fn is_seating_of(
  seating: Seating,
  placement: Placement,
  members: [Machine],
  racks: Racks,
) -> Bool {
  has_same_groups(seating, placement)
    and seating.machines == members
    and identical(seating.racks, racks)
}
