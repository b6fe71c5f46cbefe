const groups = [Trio(1, 2, 3), Trio(3, 4, 5), Trio(4, 5, 6), Trio(4, 5, 7)]

fn with_loads(room: Room, loads: [Int]) -> Placement {
  var placement = Placement(room)
  for index, load in loads {
    placement.add_group(groups[index])
    for _ in 0..load {
      block = placement.add_block()
      placement.assign(block, groups[index])
    }
  }

  placement
}

expect with_loads(3, [3, 2, 1, 1]).emptiest() == Trio(4, 5, 6)
expect with_loads(3, [3, 3]).emptiest() is none

test "the nearest group has room, shares the most members, and is the oldest of those" {
  expect with_loads(3, [0, 3, 2, 0]).nearest(Trio(4, 5, 9)) == Trio(4, 5, 6)
  expect with_loads(3, [2, 3, 3, 3]).nearest(Trio(4, 5, 9)) == Trio(1, 2, 3)
  expect with_loads(3, [3, 3, 3, 3]).nearest(Trio(4, 5, 9)) is none
}

test "a block that returns to its group has a new version" {
  var placement = with_loads(3, [1, 0])
  first = placement.homes[0]
  for group in [groups[1], groups[0]] {
    placement.unassign(0)
    placement.assign(0, group)
  }

  expect placement.homes[0].group == first.group and placement.homes[0].version > first.version
}

test "dissolving a group frees just its blocks" {
  var placement = with_loads(3, [1, 2, 1])
  expect placement.dissolve(groups[1]) == [1, 2]
  expect placement.loads.keys() == [groups[0], groups[2]]
  expect placement.homes.map(home => home.group is none) == [false, true, true, false]
}

type Load = Int where 0 <= it <= 9

test "leveling evens the loads, and no group both gives and takes" (loads: [Load; 4]) {
  before = with_loads(9, loads.map(load => Int(load)))
  var after = copy before
  after.level()

  evened = after.loads.values().sorted()
  expect evened[3] - evened[0] <= 1 and evened.sum() == loads.sum()
  blocks = List.filled_by(before.homes.size, block => block)
  moved = blocks.count(block => before.homes[block] != after.homes[block])
  expect moved == groups.sum(group => max(before.loads[group] - after.loads[group], 0))
}
