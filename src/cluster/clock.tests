test "a retiring machine keeps its copies while their replacement is cut off" {
  var cluster = loaded(3, 5, Policy { seats: 1, room: 10 })
  cluster.retire([3])
  cluster.join(1)
  cluster.cut([4])
  cluster.run(500)
  expect not cluster.is_settled() and cluster.census.at_stake == Map.of_pairs([(Trio(1, 2, 3), 5)])

  cluster.heal()
  cluster.settle()
  expect cluster.census.at_stake == Map.of_pairs([(Trio(1, 2, 4), 5)])
  expect cluster.nodes.keys() == [1, 2, 4]
}

test "a retiring machine runs while it holds a waiting block, and the cluster settles anyway" {
  var cluster = loaded(3, 5, Policy { seats: 1, room: 10 })
  cluster.retire([3])
  cluster.settle()
  expect cluster.nodes.has(3) and cluster.census.at_stake == Map.of_pairs([(Trio(1, 2, 3), 5)])
}

test "an empty machine doesn't stop until it hears that it's retiring" {
  var cluster = loaded(4, 0, Policy { seats: 1, room: 10 })
  cluster.cut([4])
  cluster.retire([4])
  cluster.run(200)
  expect cluster.nodes.has(4)
  cluster.heal()
  cluster.settle()
  expect not cluster.nodes.has(4)
}
