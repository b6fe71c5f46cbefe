test "a move to a machine's own rack isn't even news, and nor is a refused one" {
  var cluster = one_block_in(["a", "b", "c"])
  cluster.move(1, "a")
  expect cluster.move(1, "b") fails :crowds_group(Trio(1, 2, 3), "b")
  expect cluster.is_settled()

  cluster.move(1, "d")
  expect not cluster.is_settled()
}

test "two holders of a block can't be brought together, though they're no longer a group" {
  var cluster = one_block_in(["a", "b", "c", "d", "e", "f"])
  [a, b, c] = cluster.census.holders[0].sorted() else panic("it has three copies")
  cluster.retire([c])
  :named(rack) = copy cluster.operator.layout.racks.of(each(b, c)) else panic("it has a name")
  expect cluster.move(a, rack) fails :crowds_block([a, b, c])

  cluster.settle()
  expect cluster.move(a, rack) succeeds
}

test "two holders can share a rack if the block is still in three" {
  var cluster = one_block_in(["a", "b", "c"])
  cluster.retire([3])
  cluster.join(1, "d")
  while cluster.census.holders[0].size < 4 { cluster.run(1) }
  expect cluster.move(4, "c") succeeds
}

test "two holders can share a rack if the block never was in three" {
  var cluster = loaded(3, 0, Policy { seats: 1, room: 9 })
  cluster.cut([3])
  cluster.write(9)
  cluster.run(200)
  cluster.destroy([3])
  for machine in [1, 2] { cluster.move(machine, "a") }
  expect cluster.only_in("a") == cluster.copied and cluster.copied > 0
}

test "a move is refused while nodes could still copy a block to a group that it would crowd" {
  var cluster = one_block_in(["a", "b", "c"])
  cluster.retire([3])
  cluster.join(1, "d")
  if each(true, false) {
    cluster.spread_news()
  } else {
    for id in 1..=4 {
      cluster.network.send(:news(id, 0, cluster.operator.changes), cluster.now)
    }
  }

  // The group 1 2 4 is gone before machine 4 has a copy, but nobody has heard so.
  cluster.retire([2])
  expect cluster.move(4, "b") fails :old_news
  expect cluster.move(4, "c") succeeds

  cluster.run(1)
  cluster.cut([1, 2, 3, 4])
  cluster.run(50)
  expect cluster.census.holders[0].sorted() == [1, 2, 4]
}

test "a copy that could go on old news doesn't count as a block's third rack" {
  var cluster = one_block_in(["a", "b", "c"])
  cluster.retire([3])
  cluster.join(1, "d")
  cluster.spread_news()
  cluster.cut([3])

  // Machine 3 still means to leave the block to 1 2 4, which has since left it to 1 2 5.
  cluster.retire([4])
  cluster.join(1, "e")
  cluster.run(100)
  expect cluster.census.holders[0].sorted() == [1, 2, 3, 5]
  cluster.retire([2])
  expect cluster.move(5, "b") fails :old_news

  cluster.heal()
  cluster.settle()
  expect cluster.move(5, "b") succeeds
}

test "old news doesn't hold up a move if no drop could come of it" {
  var cluster = one_block_in(["a", "b", "c"])
  cluster.cut([3])
  cluster.retire([3])
  cluster.join(1, "d")
  cluster.run(100)
  expect cluster.move(1, "c") succeeds
}
