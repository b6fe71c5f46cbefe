import ./trio { Trio }

const rough = Faults { loss: 20, repeats: 10, delay: 4 }

fn Cluster.settle(edit self) -> ignorable Int {
  start = @now
  while not @is_settled() {
    expect @now - start < 20_000
    @tick()
  }

  @now - start
}

fn loaded(machines: u32, blocks: u32, policy: Policy, seed: u64 = 1) -> Cluster {
  var cluster = Cluster(Settings { policy, faults: rough, rate: 2, seed })
  cluster.join(machines)
  cluster.write(blocks)
  cluster.settle()
  cluster.reset_peak()
  cluster
}

test "of all the trios that could fail, just the reported ones destroy data" {
  cluster = loaded(7, 20, Policy { seats: 2, room: 10 })
  expect cluster.census.fatal_count() == 5 and cluster.copied == 40

  for a in 1..=7 {
    for b in a + 1..=7 {
      for c in b + 1..=7 {
        var trial = copy cluster
        trial.destroy([a, b, c])
        trial.settle()
        expect trial.census.lost_count() == (cluster.census.at_stake.get(Trio(a, b, c)) else 0)
      }
    }
  }
}

test "a repair into other groups passes through temporary trios, which the peak counts" {
  var cluster = loaded(9, 30, Policy { seats: 1, room: 15 })
  cluster.destroy([9])
  expect cluster.census.fatal_count() == 2 and cluster.census.fragile_count() == 10
  cluster.settle()
  expect cluster.census.at_stake == Map.of_pairs([(Trio(1, 2, 3), 15), (Trio(4, 5, 6), 15)])
  expect cluster.peak > 3
}

test "a retiring machine keeps its copies while their replacement is cut off" {
  var cluster = loaded(3, 5, Policy { seats: 1, room: 10 })
  cluster.retire([3])
  cluster.join(1)
  cluster.cut([4])
  for _ in 0..500 { cluster.tick() }
  expect not cluster.is_settled() and cluster.census.at_stake == Map.of_pairs([(Trio(1, 2, 3), 5)])

  cluster.heal()
  cluster.settle()
  expect cluster.census.at_stake == Map.of_pairs([(Trio(1, 2, 4), 5)])
  expect cluster.nodes.keys() == [1, 2, 4]
}

test "a lone survivor restores its blocks once there are machines for a group" {
  var cluster = loaded(3, 5, Policy { seats: 1, room: 10 })
  cluster.destroy([1, 3])
  cluster.settle()
  expect cluster.census.fragile_count() == 5
  cluster.join(2)
  cluster.settle()
  expect cluster.census.at_stake == Map.of_pairs([(Trio(2, 4, 5), 5)])
}

test "more seats mean more fatal trios, more partners and a faster repair" {
  var few = loaded(30, 900, Policy { seats: 1, room: 90 })
  var many = loaded(30, 900, Policy { seats: 6, room: 15 })
  expect few.census.fatal_count() == 10 and many.census.fatal_count() == 60
  expect few.census.partner_counts()[1] == 2 and many.census.partner_counts()[1] == 12

  few.destroy([1])
  many.destroy([1])
  expect many.settle() < few.settle()
}

test "impossible commands are refused" {
  var cluster = loaded(4, 1, Policy { seats: 1, room: 2 })
  expect cluster.write(8) fails :no_room(7)
  expect cluster.destroy([1, 5]) fails :unknown(5)
  expect cluster.cut([0]) fails :unknown(0)
  expect cluster.nodes.size == 4

  cluster.destroy([1])
  cluster.retire([2])
  expect cluster.destroy([1]) fails :has_failed(1)
  expect cluster.retire([2]) fails :has_left(2)
}
