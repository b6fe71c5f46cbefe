// Which groups exist, and which one each block belongs in. It says where copies should be, and not
// where they are.
import ./trio { Block, Trio }

pub type Room = u32 where it >= 1

// `version` goes up whenever `group` changes, even back to a group that the block was in before.
pub data Home { group: Trio? = none, version: Int = 0 }

pub spec fn Home.follows(self, earlier: Home) -> Bool {
  self == earlier or @version > earlier.version
}

pub type Placement {
  pub readonly room: Room,
  // Each block's home, by block number.
  pub readonly homes: List<Home> = [],
  // Every group, oldest first, with the number of blocks that belong in it.
  pub readonly loads: Map<Trio, Int> = Map(),
}
  claim every group: Trio {
    (@loads.get(group) else 0) == @homes.count(home => home.group == group)
  }
  claim every _, load in @loads { load <= @room }
  claim every method { @follows(old self) }

// No block has changed its group without taking a higher version.
pub spec fn Placement.follows(self, earlier: Placement) -> Bool {
  every block: Block { @home(block).follows(earlier.home(block)) }
}

// The same blocks have a group in both, though it may not be the same group.
pub spec fn Placement.places_same_blocks(self, other: Placement) -> Bool {
  @homes.size == other.homes.size and every block: Block {
    (@home(block).group is none) == (other.home(block).group is none)
  }
}

pub fn Placement.new(room: Room) -> Placement { Placement { room } }

// A block that hasn't been added has no group yet.
pub fn Placement.home(self, block: Block) -> Home { @homes.get(block) else Home {} }

pub fn Placement.has_room(self, group: Trio) -> Bool {
  @loads.get(group) is some(load) and load < @room
}

pub spec fn Placement.is_full(self) -> Bool {
  every _, load in @loads { load == @room }
}

// Returns the group with the fewest blocks, or none if no group has room.
pub fn Placement.emptiest(self) -> Trio? {
  claim if result is some(group) {
    @has_room(group)
  } else {
    every _, load in @loads { load == @room }
  }

  var best: Trio? = none, least = Int(@room)
  for group, load in @loads {
    invariant if best is some(found) {
      @has_room(found) and least < @room
    } else {
      least == @room and every each, blocks in @loads { _rest.has(each) or blocks == @room }
    }

    if load < least {
      best = group
      least = load
    }
  }

  best
}

// Returns the group with room that has the most members in common with `former`, since those need
// no new copy, or none if no group has room. A tie goes to the oldest, so that a repair fills one
// group at a time. Every other group that it touched would add temporary fatal trios.
pub fn Placement.nearest(self, former: Trio) -> Trio? {
  claim if result is some(group) {
    @has_room(group)
  } else {
    every _, load in @loads { load == @room }
  }

  var best: Trio? = none, most = 0
  for group, load in @loads {
    if load < @room and (best is none or group.overlap(former) > most) {
      best = group
      most = group.overlap(former)
    }
  }

  best
}

// Adds a block that has no group yet.
pub fn Placement.add_block(edit self) -> Block {
  @homes.push(Home {})
  @homes.size - 1
}

pub fn Placement.add_group(edit self, group: Trio) {
  require not @loads.has(group)

  @loads[group] = 0
}

pub fn Placement.assign(edit self, block: Block, group: Trio) {
  require @homes[block].group is none and @has_room(group)

  @homes[block] = Home { group, version: @homes[block].version + 1 }
  @loads[group] += 1
}

pub fn Placement.unassign(edit self, block: Block) {
  if @homes[block].group is some(group) { @loads[group] -= 1 }
  @homes[block] = Home { version: @homes[block].version + 1 }
}

// Removes a group, and returns its blocks, which are left without one.
pub fn Placement.dissolve(edit self, group: Trio) -> List<Block> {
  claim every other: Trio {
    @loads.has(other) == (other != group and (old @loads).has(other))
  }

  claim @loads.size == old @loads.size - Int((old @loads).has(group))
  claim @homes.size == old @homes.size
  claim every block: Block {
    result.count_of(block) == Int((old self).home(block).group == group)
      and @home(block).group
        == if (old self).home(block).group == group { none } else { (old self).home(block).group }
  }

  var blocks = List<Block>()
  for block in 0..@homes.size {
    if @homes[block].group == group {
      @unassign(block)
      blocks.push(block)
    }
  }

  @loads.retain((each, _) => each != group)
  blocks
}

// Replaces a group with a new one, which takes all of its blocks.
pub fn Placement.transfer(edit self, before: Trio, after: Trio) {
  claim @places_same_blocks(old self)
  claim every group: Trio {
    @loads.has(group) == (group != before and (group == after or (old @loads).has(group)))
  }

  claim if (old @loads).has(before) { @loads.size == old @loads.size }

  @add_group(after)
  blocks = @dissolve(before)
  for at, block in blocks {
    invariant every each: Block {
      (@home(each).group is none) == ((old self).home(each).group is none or blocks[at..].has(each))
    }

    @assign(block, after)
  }
}

// Moves as few blocks as it can to bring every group's load within one of the others'.
pub fn Placement.level(edit self) {
  claim @places_same_blocks(old self)
  claim if (old self).is_full() { identical(self, old self) }

  if @loads.is_empty() { return }
  total = @loads.values().sum()

  for share in [total.ceil_div(@loads.size), total / @loads.size] {
    invariant @places_same_blocks(old self)

    for block in 0..@homes.size {
      group = @homes[block].group else continue
      if @loads[group] <= share { continue }

      // Once no group is below its share, the search would fail again for every block that's left.
      target = @emptiest() else break
      if @loads[target] >= share { break }
      @unassign(block)
      @assign(block, target)
    }
  }
}
