test "of all the trios that could fail, just the reported ones destroy data" {
  cluster = loaded(7, 20, Policy { seats: 2, room: 10 })
  expect cluster.census.fatal_count() == 5 and cluster.copied == 40

  for a in 1..=7 {
    for b in a + 1..=7 {
      for c in b + 1..=7 {
        var trial = copy cluster
        trial.destroy([a, b, c])
        trial.settle()
        expect trial.census.lost_count() == (cluster.census.at_stake.get(Trio(a, b, c)) else 0)
      }
    }
  }
}

test "a repair into other groups passes through temporary trios, which the peak counts" {
  var cluster = loaded(9, 30, Policy { seats: 1, room: 15 })
  cluster.destroy([9])
  expect cluster.census.fatal_count() == 2 and cluster.census.fragile_count() == 10
  cluster.settle()
  expect cluster.census.at_stake == Map.of_pairs([(Trio(1, 2, 3), 15), (Trio(4, 5, 6), 15)])
  expect cluster.peak > 3
}

test "more seats mean more fatal trios, more partners and a faster repair" {
  var few = loaded(30, 900, Policy { seats: 1, room: 90 })
  var many = loaded(30, 900, Policy { seats: 6, room: 15 })
  expect few.census.fatal_count() == 10 and many.census.fatal_count() == 60
  expect few.census.partner_count(1) == 2 and many.census.partner_count(1) == 12

  few.destroy([1])
  many.destroy([1])
  expect many.settle() < few.settle()
}

test "a lone survivor's blocks are restored once there are machines for a group" {
  var cluster = loaded(3, 5, Policy { seats: 1, room: 10 })
  cluster.destroy([1, 3])
  cluster.settle()
  expect cluster.census.fragile_count() == 5
  cluster.join(2)
  cluster.settle()
  expect cluster.census.at_stake == Map.of_pairs([(Trio(2, 4, 5), 5)])
}

test "lost blocks take up no room, and get no group" {
  var cluster = loaded(9, 30, Policy { seats: 1, room: 10 })
  cluster.destroy([7, 8, 9])
  cluster.settle()
  expect cluster.census.lost_count() == 10
  expect cluster.operator.layout.placement.loads.keys() == [Trio(1, 2, 3), Trio(4, 5, 6)]
}

test "a second cut adds to the same side, and a write reaches across it only if it has to" {
  var cluster = loaded(3, 0, Policy { seats: 1, room: 60 })
  cluster.cut([1])
  cluster.cut([2])
  cluster.write(30)
  cluster.run(200)
  expect cluster.copied == 0 and cluster.nodes.map((_, node) => node.disk.size) == [0, 0, 30]

  // Now each machine gets blocks, which it can't copy until it hears of them.
  cluster.cut([3])
  cluster.write(30)
  cluster.run(200)
  expect cluster.census.holders[30..].all(holders => holders.size == 1)
  expect Set.of(cluster.census.holders[30..]).size == 3
}

test "a cut changes no block's group, and moves only the blocks that would start beyond it" {
  var plain = loaded(6, 0, Policy { seats: 2, room: 10 }), split = copy plain
  cut_off = [1, 2, 3, 4, 5, 6].filter(_ => each(true, false))
  split.cut(cut_off)
  plain.write(40)
  split.write(40)

  homes = split.operator.layout.placement.homes
  expect homes == plain.operator.layout.placement.homes
  for block, home in homes {
    group = home.group else panic("it was written")
    usual = plain.census.holders[block][0]
    lowest = group.members().filter(member => not cut_off.has(member)).min()
    expect split.census.holders[block]
      == [if cut_off.has(usual) { lowest else usual } else { usual }]
  }
}

test "impossible commands are refused" {
  var cluster = loaded(4, 1, Policy { seats: 1, room: 2 })
  expect cluster.write(8) fails :no_room(7)
  expect cluster.destroy([1, 5]) fails :unknown(5)
  expect cluster.destroy([1, 2, 3, 4, 5]) fails :unknown(5)
  expect cluster.cut([0]) fails :unknown(0)
  expect cluster.nodes.size == 4

  cluster.destroy([1])
  cluster.retire([2])
  expect cluster.destroy([1]) fails :has_failed(1)
  expect cluster.retire([2]) fails :has_left(2)
}
