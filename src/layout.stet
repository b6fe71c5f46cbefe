// The rules for forming and mending groups. Every node keeps its own Layout, and applies the same
// numbered changes to it in the same order. So nodes that have heard the same changes agree on
// every group without a vote, and nothing here may depend on chance or on the time.
import ./placement { Placement, Room }
import ./seating { Seating }
import ./trio { Block, Machine, Trio, possible_trios }

pub type Seats = u32 where it >= 1

// `seats` is how many groups each machine should sit in.
pub data Policy { seats: Seats, room: Room }

// What the operator can announce.
pub type Change = join(List<Machine>) | write(u32)

pub type Layout {
  seats: Seats,
  // The machines that may sit in groups.
  pub readonly members: List<Machine> = [],
  pub readonly placement: Placement,
}

pub fn Layout.new(policy: Policy) -> Layout {
  Layout { seats: policy.seats, placement: Placement(policy.room) }
}

pub fn Layout.apply(edit self, change: Change) {
  match change {
    :join(machines) => @join(machines)
    :write(count) => @write(count)
  }
}

// How many more blocks could be written, even if that took every possible trio.
pub fn Layout.spare_room(self) -> i128 {
  possible_trios(u32(@members.size)) * @placement.room - @placement.loads.values().sum()
}

// Forms only the groups that the larger cluster calls for. Beyond that, newcomers take seats from
// busier machines, which gives them partners at no cost in fatal trios.
fn Layout.join(edit self, newcomers: [Machine]) {
  @members.extend(newcomers)

  while @placement.loads.size * 3 < @members.size * @seats {
    if @form_group([]) is none { break }
  }

  while @seating().next_handover() is some(handover) {
    @placement.add_group(handover.after)
    for block in @placement.dissolve(handover.before) { @placement.assign(block, handover.after) }
  }

  @placement.level()
}

fn Layout.write(edit self, count: u32) {
  require count <= @spare_room()

  for _ in 0..count {
    block = @placement.add_block()
    group = @placement.emptiest() else @form_group([]) else panic("there's spare room")
    @placement.assign(block, group)
  }
}

// Returns none if every trio is a group already.
fn Layout.form_group(edit self, survivors: [Machine]) -> Trio? {
  group = try @seating().new_group(survivors)
  @placement.add_group(group)
  group
}

fn Layout.seating(self) -> Seating { Seating(@members, @placement.loads.keys()) }
