// The blocks that a node has yet to see safely copied, taken in turn so that none starves.
import ./trio { Block }

pub type Chores {
  // When each open chore is next due.
  pub readonly due: Map<Block, Int> = Map(),
  // The order of their turns. An entry whose time doesn't match `due` is left from a finished
  // chore.
  turns: Deque<(Block, Int)> = Deque(),
}
  // Every open chore has a turn coming.
  claim every block, due in @due { @turns.items().has((block, due)) }

pub fn Chores.new() -> Chores { Chores {} }

pub fn Chores.is_empty(self) -> Bool { @due.is_empty() }

// A chore that's open already keeps its turn.
pub fn Chores.add(edit self, block: Block, due: Int) {
  if @due.has(block) { return }
  @due[block] = due
  @turns.push_back((block, due))
}

pub fn Chores.finish(edit self, block: Block) { @due.swap_remove(block) }

// Removes and returns the chore whose turn it is, unless that isn't due yet.
pub fn Chores.take_next(edit self, now: Int) -> Block? {
  claim every block: Block {
    @due.has(block) == ((old @due).has(block) and result != block)
  }

  while @turns.first() is some((block, due)) {
    is_open = @due.get(block) == due
    if is_open and due > now { return none }
    _ = @turns.pop_front()
    if is_open {
      @due.swap_remove(block)
      return block
    }
  }

  none
}

test "chores come in turn, once each, and not before they're due" {
  var chores = Chores()
  for (block, due) in [(7, 0), (8, 0), (7, 0), (9, 5)] { chores.add(block, due) }
  chores.finish(8)
  expect chores.take_next(4) == 7 and chores.take_next(4) is none and not chores.is_empty()
  expect chores.take_next(5) == 9 and chores.is_empty()
}
