// The first copy of a new block is on its way to a second machine.
fn one_block_in_the_mail(machines: u32) -> Cluster {
  var cluster = on_perfect_network()
  cluster.join(machines)
  cluster.write(1)
  while cluster.network.copies_in_flight().is_empty() { cluster.run(1) }
  cluster
}

test "a block whose last copy is in the mail isn't written off" {
  var cluster = one_block_in_the_mail(3)
  cluster.destroy(copy cluster.census.holders[0])
  expect cluster.census.lost_count() == 1 and cluster.operator.written_off.is_empty()
  cluster.join(1)
  cluster.settle()
  expect cluster.census.lost_count() == 0 and cluster.census.fatal_count() == 1
}

test "a cluster isn't settled while a block's last copy is in the mail" {
  var cluster = one_block_in_the_mail(3)
  cluster.destroy(copy cluster.census.holders[0])

  // The news of the failure overtakes the copy, so no node has anything to do.
  cluster.spread_news()
  expect cluster.nodes.all((_, node) => node.is_idle()) and not cluster.is_settled()

  // The copy arrives too late, and is written off.
  cluster.run(1)
  expect cluster.operator.written_off.has(0)
  cluster.spread_news()
  expect cluster.is_settled()
}

test "a block that's lost in the mail leaves its room to a write" {
  var cluster = one_block_in_the_mail(4)
  holders = copy cluster.census.holders[0]
  cluster.cut(holders)
  cluster.destroy(holders)
  cluster.settle()
  expect cluster.census.lost_count() == 1
  expect cluster.write(2) fails :no_room(1)
  expect cluster.write(1) succeeds
}

test "a view that's shared is the one that a node would work out, and other nodes keep theirs" {
  // Block 0 starts in the group 1 2 3, moves to 4 5 6, and then moves to 1 2 4.
  policy = Policy { seats: 1, room: 5 }
  var cluster = on_rough_network(policy)
  cluster.join(6)
  cluster.write(1)
  cluster.retire([3])
  cluster.retire([5, 6])
  history = copy cluster.operator.changes
  holder = cluster.census.holders[0][0]

  (heard, ahead, end) = (each(0..=4), each(0..=4), each(0..=4))
  cluster.deliver_news(holder, 0, history[..heard])
  var alone = copy cluster.nodes[holder], own = View(policy), other = View(policy)
  own.hear(0, history[..max(heard, end)])
  alone.adopt(own, 0)
  other.hear(0, history[..ahead])

  cluster.deliver_news(4, 0, history[..ahead])
  cluster.deliver_news(holder, 0, history[..end])
  var helped = copy cluster.nodes[holder]
  expect helped.view.heard == alone.view.heard and helped.home(0) == alone.home(0)
  expect helped.tick(0) == alone.tick(0)
  expect cluster.nodes[4].home(0) == other.home(0)
}
