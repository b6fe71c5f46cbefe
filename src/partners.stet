// A running count of the blocks that each pair of machines has in common.
import ./trio { Machine }

pub type Partners { by_machine: Map<Machine, Map<Machine, Int>> = Map() }
  claim every _, others in @by_machine {
    every _, blocks in others { blocks != 0 }
  }

pub fn Partners.new() -> Partners { Partners {} }

pub spec fn Partners.shared(self, a: Machine, b: Machine) -> Int {
  if @by_machine.get(a) is some(others) { others.get(b) else 0 } else { 0 }
}

// The machines that have a block in common with this one, each once.
pub spec fn Partners.of(self, machine: Machine) -> [Machine] {
  claim result.all_distinct(other => other)
  claim every other: Machine { result.has(other) == (@shared(machine, other) != 0) }

  if @by_machine.get(machine) is some(others) { others.keys() } else { [] }
}

pub fn Partners.count(self, machine: Machine) -> Size {
  claim result == @of(machine).size

  @by_machine.get(machine)?.size else 0
}

// One of `a` and `b` is the machine, and the other is a different one of `others`.
spec fn is_pair(a: Machine, b: Machine, machine: Machine, others: [Machine]) -> Bool {
  a != b and ((a == machine and others.has(b)) or (b == machine and others.has(a)))
}

// Counts `change` more blocks in common between the machine and each of the others.
pub fn Partners.adjust(edit self, machine: Machine, others: [Machine], change: Int) {
  proved require others.all_distinct(other => other)
  claim every a: Machine, b: Machine {
    @shared(a, b)
      == (old self).shared(a, b) + if is_pair(a, b, machine, others) { change } else { 0 }
  }

  for done, other in others {
    invariant every a: Machine, b: Machine {
      @shared(a, b)
        == (old self).shared(a, b) + if is_pair(a, b, machine, others[..done]) { change } else { 0 }
    }

    if other == machine { continue }
    @add(machine, other, change)
    @add(other, machine, change)
  }
}

fn Partners.add(edit self, machine: Machine, other: Machine, change: Int) {
  claim every a: Machine, b: Machine {
    @shared(a, b) == (old self).shared(a, b) + if a == machine and b == other { change } else { 0 }
  }

  edit others = @by_machine.get_or_insert(machine, Map())
  blocks = (others.get(other) else 0) + change
  if blocks == 0 { others.swap_remove(other) } else { others[other] = blocks }
}
