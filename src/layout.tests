import random

fn layout_after(policy: Policy, changes: [Change]) -> Layout {
  var layout = Layout(policy)
  for change in changes { layout.apply(change) }
  layout
}

fn first_machines(count: Int) -> Change { :join(List.filled_by(count, index => index + 1), none) }

// Adds machines to a rack, numbered on from the last.
fn Layout.join_rack(edit self, count: Int, rack: Text?) {
  @apply(:join(List.filled_by(count, index => @racks.by_machine.size + 1 + index), rack))
}

fn racked(policy: Policy, sizes: [Int]) -> Layout {
  var layout = Layout(policy)
  for rack, size in sizes { layout.join_rack(size, "{rack}") }
  layout
}

fn Layout.groups(self) -> List<Trio> { @placement.loads.keys() }

fn Layout.partners(self, machine: Machine) -> Int {
  @members.count(other => {
    other != machine and @groups().any(group => group.has(machine) and group.has(other))
  })
}

test "each seat gives a machine two partners, from as few groups as can seat everyone" {
  (machines, seats) = each((9, 1), (9, 2), (12, 2), (30, 2))
  layout = layout_after(Policy { seats: u32(seats), room: 10 }, [first_machines(machines)])
  expect layout.groups().size == machines * seats / 3
  expect layout.members.map(machine => layout.partners(machine)) == List.filled(machines, 2 * seats)
}

// Seats are filled greedily, so the last few can leave no choice but a pair that has met.
test "thirty machines with three seats each repeat just one pair" {
  layout = layout_after(Policy { seats: 3, room: 10 }, [first_machines(30)])
  expect layout.groups().size == 30
  expect layout.members.map(machine => layout.partners(machine)).sorted()
    == [5, 5] + List.filled(28, 6)
}

test "machines that join one at a time need no more groups than if they came together" {
  var layout = layout_after(Policy { seats: 2, room: 100 }, [first_machines(6), :write(120)])
  for newcomer in 7..=30 {
    layout.apply(:join([newcomer], none))
    expect layout.groups().size == (newcomer * 2).ceil_div(3)
    expect layout.groups().count(group => group.has(newcomer)) >= 2
  }

  expect layout.placement.loads.values() == List.filled(20, 6)
}

test "fewer than three machines form no group, and three form only one" {
  var layout = layout_after(Policy { seats: 5, room: 10 }, [first_machines(2)])
  expect layout.groups().is_empty() and layout.spare_room() == 0
  layout.apply(:join([3], none))
  expect layout.groups() == [Trio(1, 2, 3)] and layout.spare_room() == 10
}

test "writes spread over the groups, and form another only when all are full" {
  var layout = layout_after(Policy { seats: 1, room: 3 }, [first_machines(6), :write(5)])
  expect layout.placement.loads.values() == [3, 2]
  layout.apply(:write(2))
  expect layout.placement.loads.values() == [3, 3, 1]
  expect layout.spare_room() == 53
  layout.apply(:write(53))
  expect layout.placement.loads.values() == List.filled(20, 3)
}

test "a repair fills the groups that have room, and creates none" {
  layout = layout_after(Policy { seats: 1, room: 6 }, [first_machines(9), :write(12), :depart([9])])
  expect layout.placement.loads == Map.of_pairs([(Trio(1, 2, 3), 6), (Trio(4, 5, 6), 6)])
}

test "when the others are full, a broken group is mended around its survivors" {
  layout = layout_after(Policy { seats: 1, room: 5 }, [first_machines(9), :write(12), :depart([9])])
  expect layout.placement.loads
    == Map.of_pairs([(Trio(1, 2, 3), 5), (Trio(4, 5, 6), 5), (Trio(1, 7, 8), 2)])
}

test "a newcomer takes the place of a machine that left" {
  layout = layout_after(Policy { seats: 1, room: 5 }, [
    first_machines(9),
    :write(12),
    :depart([9]),
    :join([10], none),
  ])
  expect layout.groups().size == 3
  expect layout.members.all(machine => layout.partners(machine) == 2)
}

test "blocks wait while there's no room anywhere, and a newcomer ends the wait" {
  var layout =
    layout_after(Policy { seats: 1, room: 5 }, [first_machines(3), :write(4), :depart([2])])
  expect layout.groups().is_empty() and layout.waiting.size == 4
  layout.apply(:join([4], none))
  expect layout.placement.loads == Map.of_pairs([(Trio(1, 3, 4), 4)]) and layout.waiting.is_empty()
}

test "blocks that are written off leave their room to those that wait" {
  var layout =
    layout_after(Policy { seats: 3, room: 1 }, [first_machines(4), :write(4), :depart([4])])
  expect layout.placement.homes[0].group == Trio(1, 2, 3) and layout.waiting.size == 3
  layout.apply(:write_off(Set.of([0, 1])))
  expect layout.placement.homes.map(home => home.group is not none) == [false, false, true, false]
  expect layout.waiting.map(orphan => orphan.block) == [3]
}

// Generated changes seldom write more than a few dozen blocks.
test "none of thousands of blocks is forgotten when every group breaks at once" {
  var layout = layout_after(Policy { seats: 1, room: 1000 }, [first_machines(9), :write(3000)])
  layout.apply(:depart([1, 2, 4, 5, 7, 8]))
  expect layout.placement.loads == Map.of_pairs([(Trio(3, 6, 9), 1000)])
  expect layout.waiting.size == 2000

  layout.apply(:join([10], none))
  expect layout.placement.homes.all(home => home.group is not none) and layout.waiting.is_empty()
}

test "with two racks there are no groups, and blocks wait until a third joins" {
  var layout = racked(Policy { seats: 1, room: 5 }, [2, 2, 1])
  layout.apply(:write(7))
  layout.apply(:depart([5]))
  layout.join_rack(3, "0")
  expect layout.groups().is_empty() and layout.waiting.size == 7 and layout.spare_room() == 0

  layout.join_rack(1, none)
  expect layout.waiting.is_empty() and layout.spare_room() == 5 * 2 * 1 * 5 - 7
}

test "a move that makes room repairs waiting blocks, and forms just the groups that they need" {
  var layout = racked(Policy { seats: 3, room: 5 }, [3, 2, 1])
  layout.apply(:write(7))
  layout.apply(:depart([6]))
  layout.apply(:move(1, "1"))
  expect layout.waiting.size == 7

  layout.apply(:move(1, "3"))
  expect layout.waiting.is_empty() and layout.placement.loads.values() == [5, 2]
}

test "the groups that a join forms for waiting blocks are evened too" {
  var layout = racked(Policy { seats: 1, room: 1 }, [1, 1, 1, 1, 1, 1])
  layout.apply(:write(20))
  layout.apply(:depart([1]))
  layout.join_rack(3, none)
  expect layout.members.map(machine => layout.groups().count(group => group.has(machine))).sorted()
    == [7, 7, 7, 7, 8, 8, 8, 8]
}

test "a small rack's machines sit in more groups than their seats" {
  layout = racked(Policy { seats: 1, room: 1 }, [4, 4, 1])
  expect layout.members.map(machine => layout.groups().count(group => group.has(machine))).sorted()
    == [0, 0, 1, 1, 1, 1, 1, 1, 3]
}

test "in equal racks too, each seat gives a machine two partners" {
  (count, size, seats) = each((3, 10, 2), (4, 9, 2), (6, 10, 3), (3, 30, 4))
  layout = racked(Policy { seats: u32(seats), room: 10 }, List.filled(count, size))
  expect layout.members.map(machine => layout.partners(machine))
    == List.filled(count * size, 2 * seats)
}

// Handovers are greedy too, and a giver's only seat to spare may be beside a machine that the taker
// has met.
test "six racks of ten with two seats each repeat just two pairs" {
  layout = racked(Policy { seats: 2, room: 10 }, List.filled(6, 10))
  expect layout.members.map(machine => layout.partners(machine)).sorted()
    == List.filled(4, 3) + List.filled(56, 4)
}

type Few = Int where 0 <= it <= 3
type Step = join(Few, rack: Few?) | write(u8) | depart(List<u8>) | move(u8, rack: Few)

test "the rules for groups hold through any changes" (seats: Few, room: Few, steps: List<Step>) {
  policy = Policy { seats: u32(seats + 1), room: u32(room + 1) }
  check_steps(
    policy,
    layout_after(policy, [first_machines(6)]),
    List.filled(6, none),
    steps.map(step => step.without_racks()),
  )
}

test "the rules for groups hold through any changes to racks" (
  seats: Few,
  room: Few,
  steps: List<Step>,
) {
  policy = Policy { seats: u32(seats + 1), room: u32(room + 1) }
  check_steps(policy, racked(policy, [2, 2, 2]), [0, 0, 1, 1, 2, 2], steps.first_items(12))
}

// Generated changes seldom leave the racks equal. Here they lose machines, and are filled again.
test "equal racks have even seats, however they came to be equal" {
  var rng = random.new(each(0..300))
  (count, size) = (3 + rng.below(2), 2 + rng.below(3))
  var layout = Layout(Policy { seats: u32(1 + rng.below(4)), room: 1 }), racks = List<Few?>()
  for _ in 0..3 {
    var missing = List<Few>()
    for rack in 0..count {
      missing.grow_by(size - layout.members.count(machine => racks[machine - 1] == rack), rack)
    }

    rng.shuffle(edit missing)
    for rack in missing {
      layout.join_rack(1, "{rack}")
      racks.push(rack)
      expect_even_seats(layout, racks)
    }

    layout.apply(:write(u32(min(i128(rng.below(12)), layout.spare_room()))))
    layout.apply(:depart(layout.members.filter(_ => rng.below(3) == 0)))
  }
}

// The nearest step that names no rack.
fn Step.without_racks(self) -> Step {
  match self {
    :join(count, _) => :join(count, none)
    :move(pick, _) => :depart([pick])
    else => self
  }
}

// `racks` is the test's own list of each machine's rack.
fn check_steps(policy: Policy, take layout: Layout, take racks: List<Few?>, steps: [Step]) {
  room = Int(policy.room)
  for step in steps {
    before = copy layout
    match step {
      :join(count, rack) => {
        layout.join_rack(count, rack.map(number => "{number}"))
        racks.grow_by(count, rack)
        wanted = (layout.members.size * policy.seats).ceil_div(3)
        needed = (layout.placement.homes.size - layout.waiting.size).ceil_div(room)
        expect layout.groups().size
          == min(max(before.groups().size, max(wanted, needed)), allowed_count(layout, racks))
        expect_even_seats(layout, racks)
      }
      :write(count) => layout.apply(:write(u32(min(i128(count % 32), layout.spare_room()))))
      :depart(picks) => {
        layout.apply(:depart(picks.first_items(3).map(pick => 1 + Int(pick) % racks.size)))
        expect_frugal_repair(before, layout)
      }
      :move(pick, rack) => {
        machine = 1 + Int(pick) % racks.size
        was_in = replace(edit racks[machine - 1], rack)
        is_allowed = layout.groups().all(group => spans_three(group, racks))
        expect (layout.group_in_the_way(machine, "{rack}") is none) == is_allowed
        if is_allowed {
          layout.apply(:move(machine, "{rack}"))
        } else {
          racks[machine - 1] = was_in
        }

        expect_frugal_repair(before, layout)
      }
    }

    expect_sound_groups(layout, racks, room)
  }
}

// Each group is an allowed trio of members, and isn't overfull. Blocks wait only for want of room.
fn expect_sound_groups(layout: Layout, racks: [Few?], room: Int) {
  homes = layout.placement.homes
  placed = homes.count(home => home.group is not none)
  expect layout.groups().all(group => group.members().all(member => layout.members.has(member)))
  expect layout.groups().all(group => spans_three(group, racks))
  expect layout.groups().all(group => homes.count(home => home.group == group) <= room)
  expect layout.waiting.size == homes.size - placed
  expect layout.spare_room() == allowed_count(layout, racks) * room - placed
  expect layout.waiting.is_empty() or layout.spare_room() == 0
}

// The repair left sound groups and their blocks alone, and made as few groups as could hold the
// rest.
fn expect_frugal_repair(before: Layout, after: Layout) {
  sound = before.groups().filter(group => group.members().all(member => after.members.has(member)))
  placed = after.placement.homes.count(home => home.group is not none)
  expect after.groups().size == max(sound.size, placed.ceil_div(Int(after.placement.room)))
  for block, home in before.placement.homes {
    if home.group is some(group) and sound.has(group) {
      expect after.placement.homes[block] == home
    }
  }
}

// Tries every seat on every machine.
fn expect_even_seats(layout: Layout, racks: [Few?]) {
  groups = layout.groups()
  seats = Map.of(layout.members, machine => (machine, groups.count(group => group.has(machine))))
  for group in groups {
    for giver in group.members() {
      staying = group.members().filter(member => member != giver)
      for taker, held in seats {
        if seats[giver] - held < 2 or group.has(taker) { continue }
        trio = Trio(staying[0], staying[1], taker)
        expect groups.has(trio) or not spans_three(trio, racks)
      }
    }
  }

  sizes = layout.members.map(machine => {
    rack = racks[machine - 1] else return 1
    layout.members.count(other => racks[other - 1] == rack)
  })

  if sizes.min() == sizes.max() {
    expect (seats.values().max() else 0) - (seats.values().min() else 0) <= 1
  }
}

fn spans_three(trio: Trio, racks: [Few?]) -> Bool {
  named = trio.members().filter_map(machine => racks[machine - 1])
  Set.of(named).size == named.size
}

// Tries every trio of the layout's members, unless none has a rack, when there may be hundreds.
fn allowed_count(layout: Layout, racks: [Few?]) -> Int {
  size = layout.members.size
  if racks.all(rack => rack is none) { return size * (size - 1) * (size - 2) / 6 }

  var count = 0
  for i, a in layout.members {
    for j, b in layout.members[..i] {
      count += layout.members[..j].count(c => spans_three(Trio(a, b, c), racks))
    }
  }

  count
}
