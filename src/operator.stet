// The operator, who announces changes to the nodes, and writes off the blocks that are lost.
import ./census { Census }
import ./layout { Change, Layout, Policy, replay }
import ./network { Network }
import ./node { Letter }
import ./trio { Block, Machine }

pub type Operator {
  pub readonly policy: ProofOnly<Policy>,
  // All that has been announced, and the layout that a node reaches when it has heard it.
  pub readonly changes: List<Change> = [],
  pub readonly layout: Layout,
  pub readonly written_off: Set<Block> = Set(),
}
  claim replay(@policy, @changes) is some(layout) and identical(layout, @layout)
  claim @layout.waits_only_for_room()
  claim every block: Block { @layout.written_off.has(block) == @written_off.has(block) }

// The block was written, and has no copy on any disk or in the mail.
pub spec fn is_lost(block: Block, census: Census, network: Network) -> Bool {
  0 <= block < census.holders.size
    and (every machine: Machine { not census.holds(machine, block) })
    and every letter: Letter {
      not (network.carries(:letter(letter))
        and letter.block == block
        and letter.message is :contents(_))
    }
}

pub fn Operator.new(policy: Policy) -> Operator {
  Operator { policy: proof_only(policy), layout: Layout(policy) }
}

// Lost blocks are written off first, so that no repair makes a group for want of their room.
pub fn Operator.announce(edit self, change: Change, census: Census, network: Network) {
  proved require change is not :write_off(_)
  proved require every block in @written_off { is_lost(block, census, network) }
  claim every block: Block {
    @written_off.has(block) == ((old @written_off).has(block) or is_lost(block, census, network))
  }

  claim @policy == old @policy and @changes.size > old @changes.size
  claim identical(@changes[..old @changes.size], old @changes)
  claim @layout.placement.follows(old @layout.placement)
  claim @layout.reflects(change, old @layout)

  @write_off_lost(census, network)
  @layout.apply(change)
  @changes.push(change)
}

// Gives the room of each block that's lost for good to the others. It's only news if there are any.
pub fn Operator.write_off_lost(edit self, census: Census, network: Network) {
  proved require every block in @written_off { is_lost(block, census, network) }
  claim every block: Block {
    @written_off.has(block) == ((old @written_off).has(block) or is_lost(block, census, network))
  }

  claim @policy == old @policy and @changes.size >= old @changes.size
  claim identical(@changes[..old @changes.size], old @changes)
  claim @layout.placement.follows(old @layout.placement)
  claim @layout.reflects(:write_off(Set()), old @layout)

  lost = @newly_lost(census, network)
  if lost.is_empty() { return }
  @written_off.add_all(lost)
  @layout.apply(:write_off(lost))
  @changes.push(:write_off(lost))
}

// A block with no holder can still be saved by a copy that's on its way.
fn Operator.newly_lost(self, census: Census, network: Network) -> Set<Block> {
  proved require every block in @written_off { is_lost(block, census, network) }
  claim every block: Block {
    result.has(block) == (is_lost(block, census, network) and not @written_off.has(block))
  }

  prove every block, machines in census.holders {
    machines.is_empty() or census.holds(machines[0], block)
  }

  // This runs in every tick, and there's seldom anything to find.
  proof pigeonhole(@written_off.keys(), block => block, census.unheld.keys())
  if census.unheld.size == @written_off.size { return Set() }

  var lost = census.unheld.difference(@written_off)
  spec unheld = lost
  copies = network.copies_in_flight()
  for at, letter in copies {
    invariant every block: Block {
      lost.has(block) == (unheld.has(block) and every seen in copies[..at] { seen.block != block })
    }

    lost.swap_remove(letter.block)
  }

  lost
}
