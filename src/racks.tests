type FewRacks = Int where 0 <= it < 4
type Joins = List<FewRacks?> where it.size <= 20

test "the count of allowed trios agrees with trying every trio" (joins: Joins) {
  var racks = Racks(), allowed = 0
  for a, rack in joins {
    racks.add([a], rack.map(number => "{number}"))
    for b in 0..a {
      for c in 0..b {
        names = [joins[a], joins[b], joins[c]].filter_map(name => name)
        allowed += Int(Set.of(names).size == names.size)
      }
    }
  }

  expect racks.allowed_trios(range_of(joins.size)) == allowed
}

fn range_of(count: Int) -> List<Machine> { List.filled_by(count, index => index) }

test "a machine with no rack isn't in the rack that's named after its number" {
  var racks = Racks()
  racks.add([1], none)
  racks.add([2, 3], "1")
  racks.add([4], none)
  expect racks.sizes([1, 2, 3, 4]) == [1, 2, 1] and racks.sizes([2, 4]) == [1, 1]
}

test "racks are named in the order that they first had a machine, and stay when they're left" {
  var racks = Racks()
  racks.add([1, 2], "b")
  racks.add([3], none)
  racks.move(3, "c")
  racks.add([4], "a")
  racks.move(1, "d")
  racks.move(3, "b")
  expect racks.names.keys() == ["b", "c", "a", "d"] and racks.sizes([1, 2, 3, 4]) == [1, 2, 1]
}

test "machines span three racks just when some trio of them is allowed" (joins: Joins) {
  var racks = Racks()
  for machine, rack in joins { racks.add([machine], rack.map(number => "{number}")) }
  machines = range_of(joins.size)
  expect racks.span_three(machines) == (racks.allowed_trios(machines) > 0)
}
