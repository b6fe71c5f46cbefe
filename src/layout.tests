fn layout_after(policy: Policy, changes: [Change]) -> Layout {
  var layout = Layout(policy)
  for change in changes { layout.apply(change) }
  layout
}

fn first_machines(count: Int) -> Change { :join(List.filled_by(count, index => index + 1)) }

fn Layout.groups(self) -> List<Trio> { @placement.loads.keys() }

fn Layout.partners(self, machine: Machine) -> Int {
  @members.count(other => {
    other != machine and @groups().any(group => group.has(machine) and group.has(other))
  })
}

test "each seat gives a machine two partners, from as few groups as can seat everyone" {
  (machines, seats) = each((9, 1), (9, 2), (12, 2), (30, 2))
  layout = layout_after(Policy { seats: u32(seats), room: 10 }, [first_machines(machines)])
  expect layout.groups().size == machines * seats / 3
  expect layout.members.map(machine => layout.partners(machine)) == List.filled(machines, 2 * seats)
}

// Seats are filled greedily, so the last few can leave no choice but a pair that has met.
test "thirty machines with three seats each repeat just one pair" {
  layout = layout_after(Policy { seats: 3, room: 10 }, [first_machines(30)])
  expect layout.groups().size == 30
  expect layout.members.map(machine => layout.partners(machine)).sorted()
    == [5, 5] + List.filled(28, 6)
}

test "machines that join one at a time need no more groups than if they came together" {
  var layout = layout_after(Policy { seats: 2, room: 100 }, [first_machines(6), :write(120)])
  for newcomer in 7..=30 {
    layout.apply(:join([newcomer]))
    expect layout.groups().size == (newcomer * 2).ceil_div(3)
    expect layout.groups().count(group => group.has(newcomer)) >= 2
  }

  expect layout.placement.loads.values() == List.filled(20, 6)
}

test "fewer than three machines form no group, and three form only one" {
  var layout = layout_after(Policy { seats: 5, room: 10 }, [first_machines(2)])
  expect layout.groups().is_empty() and layout.spare_room() == 0
  layout.apply(:join([3]))
  expect layout.groups() == [Trio(1, 2, 3)] and layout.spare_room() == 10
}

test "writes spread over the groups, and form another only when all are full" {
  var layout = layout_after(Policy { seats: 1, room: 3 }, [first_machines(6), :write(5)])
  expect layout.placement.loads.values() == [3, 2]
  layout.apply(:write(2))
  expect layout.placement.loads.values() == [3, 3, 1]
  expect layout.spare_room() == 53
  layout.apply(:write(53))
  expect layout.placement.loads.values() == List.filled(20, 3)
}
