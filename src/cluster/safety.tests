test "any two racks can fail at any moment of a move, and nothing is lost" {
  var cluster = on_rough_network(Policy { seats: 1, room: 12 })
  for rack in ["a", "b", "c"] { cluster.join(2, rack) }
  cluster.write(20)
  cluster.settle()
  cluster.retire([1, 4])
  cluster.join(2, "d")
  cluster.join(1, "a")

  pairs: List<List<Text>> = [["a", "b"], ["a", "c"], ["a", "d"], ["b", "c"], ["b", "d"], ["c", "d"]]
  while not cluster.is_settled() {
    for pair in pairs {
      var trial = copy cluster
      trial.destroy_racks(pair)
      trial.settle()
      expect trial.census.lost_count() == 0
    }

    cluster.run(1)
  }

  expect cluster.copied > 60
}
