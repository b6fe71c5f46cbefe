test "a copy that failed counts for its rack until the block has been restored" {
  var cluster = one_block_in(["a", "b", "c"])
  cluster.destroy([3])
  cluster.settle()
  expect cluster.move(1, each("b", "c")) fails :crowds_block([1, 2, 3])

  cluster.join(1, "d")
  cluster.settle()
  expect cluster.move(1, "c") succeeds
}

test "a block is restored though one of its holders is cut off, and hasn't heard of the failure" {
  var cluster = one_block_in(["a", "b", "c"])
  cluster.cut([1])
  cluster.destroy([3])
  cluster.join(1, "d")
  cluster.run(100)
  cluster.destroy([4])
  expect cluster.move(2, each("a", "d")) fails :crowds_block([1, 2, 4])
  expect cluster.move(2, "c") succeeds
}

test "a failure stops counting for a block that's in three racks, even while it waits" {
  var cluster = one_block_in(["a", "b", "c"])
  cluster.cut([3])
  cluster.retire([3])
  cluster.join(1, "d")
  cluster.run(100)
  cluster.destroy([4])
  cluster.heal()
  cluster.settle()
  expect cluster.operator.layout.waiting.size == 1
  expect cluster.move(1, "b") fails :crowds_block([1, 2, 3])
}

test "failed copies all count until the block's live copies have reached a third rack" {
  var cluster = one_block_in(["a", "b", "c"])
  cluster.destroy([2])
  cluster.destroy([3])
  cluster.join(1, "d")
  cluster.join(1, "e")
  cluster.cut([5])
  cluster.run(100)
  expect cluster.census.holders[0].sorted() == [1, 4]
  cluster.move(1, "c")
  expect cluster.move(4, "b") fails :crowds_block([1, 2, 3, 4])
}

test "a failed copy counts again if an old one is then dropped on its word" {
  var cluster = one_block_in(["a", "b", "c"])
  cluster.retire([3])
  cluster.join(1, "d")
  var next = copy cluster
  while next.census.holds(3, 0) {
    cluster = copy next
    next.run(1)
  }

  // Machine 3's last confirmation is in the mail. Until it arrives, the block looks restored.
  cluster.destroy([4])
  cluster.note_restored_blocks()
  expect cluster.keepers(0).sorted() == [1, 2, 3]
  cluster.settle()
  expect cluster.census.holders[0].sorted() == [1, 2]
  expect cluster.move(1, each("b", "d")) fails :crowds_block([1, 2, 4])
}

test "a move is refused while a failed copy in that rack could come to count again" {
  var cluster = one_block_in(["a", "b", "c"])
  cluster.retire([3])
  cluster.join(1, "d")
  cluster.spread_news()
  cluster.cut([3])
  cluster.run(100)

  // Machine 3 still means to leave the block to 1 2 4, and machine 4 leaves it to 1 2 5.
  cluster.retire([4])
  cluster.join(1, "e")
  cluster.run(100)
  cluster.destroy([5])
  cluster.run(100)
  expect cluster.keepers(0).sorted() == [1, 2, 3]
  expect cluster.move(1, "e") fails :old_news

  cluster.heal()
  cluster.settle()
  expect cluster.move(1, "e") succeeds
}
