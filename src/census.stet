// The observer's record of who holds each block, and so of which trios are fatal. No node sees it.
import ./partners { Partners }
import ./trio { Block, Machine, Trio }

pub type Census {
  // The machines that hold each block, by block number.
  pub readonly holders: List<List<Machine>> = [],
  // For each fatal trio, how many blocks it would destroy.
  pub readonly at_stake: Map<Trio, Int> = Map(),
  // The blocks that have no copy on any disk.
  pub readonly unheld: Set<Block> = Set(),
  // How many blocks have one or two copies.
  fragile: Int = 0,
  partners: Partners = Partners(),
}
  claim every machines in @holders { has_no_repeats(machines) }
  claim every _, blocks in @at_stake { blocks > 0 }
  claim every trio: Trio {
    (@at_stake.get(trio) else 0) == @holders.count(machines => as_trio(machines) == trio)
  }
  claim every block: Block {
    @unheld.has(block) == (0 <= block < @holders.size and @holders[block].is_empty())
  }
  claim @unheld.size == @holders.count(machines => machines.is_empty())
  claim @fragile == @holders.count(machines => 1 <= machines.size <= 2)
  claim every a: Machine, b: Machine {
    @partners.shared(a, b)
      == @holders.count(machines => a != b and machines.has(a) and machines.has(b))
  }

spec fn has_no_repeats(machines: [Machine]) -> Bool {
  every i in 0..machines.size {
    every j in 0..i { machines[i] != machines[j] }
  }
}

// Whether a block's holders are these three machines and no others.
spec fn is_exactly(machines: [Machine], trio: Trio) -> Bool {
  machines.has(trio.low)
    and machines.has(trio.middle)
    and machines.has(trio.high)
    and every machine in machines { trio.has(machine) }
}

fn as_trio(machines: [Machine]) -> Trio? {
  [a, b, c] = machines else return none
  if a == b or b == c or a == c { none } else { Trio(a, b, c) }
}

fn is_fragile(machines: [Machine]) -> Bool { machines.size is 1 | 2 }

pub fn Census.new() -> Census { Census {} }

pub fn Census.holds(self, machine: Machine, block: Block) -> Bool {
  0 <= block < @holders.size and @holders[block].has(machine)
}

// Adds a block that nobody holds yet.
pub fn Census.add_block(edit self) -> Block {
  claim result == old @holders.size and @holders == old @holders + [[]]

  @unheld.add(@holders.size)
  @holders.push([])
  @holders.size - 1
}

// Records whether the machine now has a copy of the block.
pub fn Census.record(edit self, machine: Machine, block: Block, is_held: Bool) {
  require 0 <= block < @holders.size
  claim @holders.size == old @holders.size
  claim if (old @holders)[block].is_empty() { identical(@at_stake, old @at_stake) }
  claim every each in 0..@holders.size { each == block or @holders[each] == (old @holders)[each] }
  claim not is_held or not @holders[block].is_empty()
  claim every other: Machine, each: Block {
    @holds(other, each)
      == if other == machine and each == block { is_held } else { (old self).holds(other, each) }
  }

  if @holders[block].has(machine) == is_held { return }

  if as_trio(@holders[block]) is some(before) {
    @at_stake[before] -= 1
    if @at_stake[before] == 0 { @at_stake.swap_remove(before) }
  }

  @fragile -= Int(is_fragile(@holders[block]))
  @partners.adjust(machine, @holders[block], if is_held { 1 } else { -1 })

  if is_held {
    @holders[block].push(machine)
  } else {
    @holders[block].retain(holder => holder != machine)
  }

  if as_trio(@holders[block]) is some(after) { @at_stake.increment(after) }
  @fragile += Int(is_fragile(@holders[block]))
  if @holders[block].is_empty() { @unheld.add(block) } else { @unheld.swap_remove(block) }
}

// Records that the machine holds nothing.
pub fn Census.erase(edit self, machine: Machine) {
  claim every other: Machine, block: Block {
    @holds(other, block) == (other != machine and (old self).holds(other, block))
  }

  for block in 0..@holders.size {
    invariant every other: Machine, each: Block {
      @holds(other, each) == ((other != machine or each >= block) and (old self).holds(other, each))
    }

    @record(machine, block, false)
  }
}

pub fn Census.fatal_count(self) -> Size {
  // The count is the number of keys in `at_stake`, which are just the holder sets of three.
  claim result == @at_stake.size and every trio: Trio {
    @at_stake.has(trio) == any machines in @holders { is_exactly(machines, trio) }
  }

  @at_stake.size
}

// Blocks with one or two copies.
pub fn Census.fragile_count(self) -> Int { @fragile }

pub fn Census.lost_count(self) -> Int { @unheld.size }

// Blocks that have a copy on one of these machines, and on no other.
pub fn Census.count_only_on(self, machines: [Machine]) -> Int {
  @holders.count(holders => is_only_on(holders, machines))
}

fn is_only_on(holders: [Machine], machines: [Machine]) -> Bool {
  not holders.is_empty() and holders.all(holder => machines.has(holder))
}

// Erasing some machines loses just the blocks that were only on them.
pub proof fn erasing_loses(before: Census, after: Census, machines: [Machine]) {
  require after.holders.size == before.holders.size
  require every machine: Machine, block: Block {
    after.holds(machine, block) == (before.holds(machine, block) and not machines.has(machine))
  }

  claim after.lost_count() == before.lost_count() + before.count_only_on(machines)

  prove every block in 0..before.holders.size {
    after.holders[block].is_empty()
      == (before.holders[block].is_empty() or is_only_on(before.holders[block], machines))
  } by {
    prove after.holders[block].is_empty() or after.holds(after.holders[block][0], block)
    prove every holder in before.holders[block] {
      machines.has(holder) or after.holds(holder, block)
    }
  }
}

// How many other machines could help to rebuild this one, because they hold a copy of one of its
// blocks.
pub fn Census.partner_count(self, machine: Machine) -> Size {
  claim result == @partners.of(machine).size and every other: Machine {
    @partners.of(machine).has(other)
      == (other != machine
        and any machines in @holders { machines.has(machine) and machines.has(other) })
  }

  @partners.count(machine)
}
