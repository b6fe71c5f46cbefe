// The rules for forming and mending groups. Every node keeps its own Layout, and applies the same
// numbered changes to it in the same order. So nodes that have heard the same changes agree on
// every group without a vote, and nothing here may depend on chance or on the time.
import ./placement { Placement, Room }
import ./seating { Seating }
import ./trio { Block, Machine, Trio, possible_trios }

pub type Seats = u32 where it >= 1

// `seats` is how many groups each machine should sit in.
pub data Policy { seats: Seats, room: Room }

// What the operator can announce.
pub type Change =
  | join(List<Machine>)  // With no machines, this only rebalances.
  | write(u32)
  | depart(List<Machine>)  // They failed or are retiring, which is all the same to their groups.
  | write_off(Set<Block>)  // These are lost for good, and need no room.

pub type Layout {
  seats: Seats,
  // The machines that may sit in groups.
  pub readonly members: List<Machine> = [],
  pub readonly placement: Placement,
  // Blocks that lost their group when there was no room anywhere. They keep the copies they have.
  pub readonly waiting: List<Orphan> = [],
}

pub data Orphan { block: Block, former: Trio }

pub fn Layout.new(policy: Policy) -> Layout {
  Layout { seats: policy.seats, placement: Placement(policy.room) }
}

pub fn Layout.apply(edit self, change: Change) {
  match change {
    :join(machines) => @join(machines)
    :write(count) => @write(count)
    :depart(machines) => @depart(machines)
    :write_off(blocks) => @write_off(blocks)
  }
}

// How many more blocks could be written, even if that took every possible trio.
pub fn Layout.spare_room(self) -> i128 {
  possible_trios(u32(@members.size)) * @placement.room - @placement.loads.values().sum()
}

// Forms only the groups that the larger cluster calls for. Beyond that, newcomers take seats from
// busier machines, which gives them partners at no cost in fatal trios.
fn Layout.join(edit self, newcomers: [Machine]) {
  @members.extend(newcomers)

  while @placement.loads.size * 3 < @members.size * @seats {
    if @form_group([]) is none { break }
  }

  while @seating().next_handover() is some(handover) {
    @placement.add_group(handover.after)
    for block in @placement.dissolve(handover.before) { @placement.assign(block, handover.after) }
  }

  @repair_waiting()
  @placement.level()
}

fn Layout.write(edit self, count: u32) {
  require count <= @spare_room()

  for _ in 0..count {
    block = @placement.add_block()
    group = @placement.emptiest() else @form_group([]) else panic("there's spare room")
    @placement.assign(block, group)
  }
}

fn Layout.depart(edit self, machines: [Machine]) {
  // If the repair made any group, then it first filled every group that it found.
  claim if any group, _ in @placement.loads { not (old @placement).loads.has(group) } {
    every group, load in @placement.loads {
      if (old @placement).loads.has(group) { load == @placement.room }
    }
  }

  @members.retain(member => not machines.has(member))

  for former in @placement.loads.keys() {
    if machines.any(machine => former.has(machine)) {
      for block in @placement.dissolve(former) { @waiting.push(Orphan { block, former }) }
    }
  }

  @repair_waiting()
}

fn Layout.write_off(edit self, blocks: Set<Block>) {
  for block in blocks { @placement.unassign(block) }
  @waiting.retain(orphan => not blocks.has(orphan.block))
  @repair_waiting()
}

fn Layout.repair_waiting(edit self) {
  for orphan in replace(edit @waiting, []) {
    if not @repair(orphan) { @waiting.push(orphan) }
  }
}

// Puts the block in an existing group with room. Only if there's none does it mend the block's old
// group, by replacing the members who left. Returns false if every possible trio is full.
fn Layout.repair(edit self, orphan: Orphan) -> Bool {
  group =
    @placement.nearest(orphan.former) else @form_group(orphan.former.members()) else return false
  @placement.assign(orphan.block, group)
  true
}

// Returns none if every trio is a group already.
fn Layout.form_group(edit self, survivors: [Machine]) -> Trio? {
  if @placement.loads.size == possible_trios(u32(@members.size)) { return none }

  group = try @seating().new_group(survivors)
  @placement.add_group(group)
  group
}

fn Layout.seating(self) -> Seating { Seating(@members, @placement.loads.keys()) }
