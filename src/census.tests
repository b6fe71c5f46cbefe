fn census_of(blocks: [List<Machine>]) -> Census {
  var census = Census()
  for machines in blocks {
    block = census.add_block()
    for machine in machines { census.record(machine, block, true) }
  }

  census
}

test "only blocks with exactly three copies make a trio fatal, and each trio counts once" {
  census = census_of([[1, 2, 3], [3, 1, 2], [2, 3, 4], [1, 2], [5], [], [4, 5, 6, 7]])
  expect census.fatal_count() == 2
  expect census.at_stake[Trio(1, 2, 3)] == 2
  expect census.fragile_count() == 2 and census.lost_count() == 1
}

test "a repair passes through a temporary trio" {
  var census = census_of([[1, 2]])
  census.record(7, 0, true)
  expect census.at_stake.keys() == [Trio(1, 2, 7)]
  census.record(8, 0, true)
  expect census.fatal_count() == 0
  census.record(2, 0, false)
  expect census.at_stake.keys() == [Trio(1, 7, 8)]
}

test "partners are the other holders of a machine's blocks" {
  census = census_of([[1, 2, 3], [1, 2, 4], [5]])
  expect [1, 2, 3, 4, 5].map(machine => Int(census.partner_count(machine))) == [3, 3, 2, 2, 0]
}

type FewMachines = Int where 0 <= it < 5
type FewBlocks = Int where 0 <= it < 3

test "the count agrees with a recount" (changes: List<(FewMachines, FewBlocks, Bool)>) {
  // Each block's holders are the bits of a number.
  var census = census_of([[0, 1, 2], [0, 1, 2], [1, 2]]), masks = [0b111, 0b111, 0b110]
  for (machine, block, is_held) in changes {
    census.record(machine, block, is_held)
    masks[block] = if is_held {
      masks[block] | (1 << machine)
    } else {
      masks[block] & ~(1 << machine)
    }

    expect census.fatal_count() == Set.of(masks.filter(mask => u8(mask).count_ones() == 3)).size
    expect census.fragile_count() == masks.count(mask => u8(mask).count_ones() is 1 | 2)
    expect census.lost_count() == masks.count(mask => mask == 0)
    for each in 0..5 {
      var met = 1 << each
      for mask in masks {
        if (mask & (1 << each)) != 0 { met |= mask }
      }

      expect census.partner_count(each) == u8(met).count_ones() - 1
    }
  }
}

test "a block is only on some machines if it has a copy, and every copy is on one of them" {
  census = census_of([[1], [2, 1], [1, 2, 3], [], [4]])
  expect census.count_only_on([1, 2]) == 2 and census.count_only_on([]) == 0
}
