// Which rack each machine is in, and so which trios may be groups.
import ./trio { Machine, Trio }

// A machine that joins without a rack counts as a rack of its own.
pub type Rack = named(Text) | alone(Machine)

pub type Racks {
  // Every machine that has ever joined, in that order.
  pub readonly by_machine: Map<Machine, Rack> = Map(),
  // The named racks, emptied ones too, in the order that they first had a machine.
  pub readonly names: Set<Text> = Set(),
}

pub fn Racks.new() -> Racks { Racks {} }

// A machine that has a rack already stays in it.
pub fn Racks.add(edit self, machines: [Machine], name: Text?) {
  claim @adds(machines, name, old self)

  for done, machine in machines {
    invariant @adds(machines[..done], name, old self)

    if @by_machine.has(machine) { continue }
    @by_machine[machine] = if name is some(text) { :named(text) } else { :alone(machine) }
    if name is some(text) { @names.add(text) }
  }
}

pub fn Racks.move(edit self, machine: Machine, name: Text) {
  claim @moves(machine, name, old self)

  @by_machine[machine] = :named(name)
  @names.add(name)
}

// The machine is in the rack of that name, and every other is where `earlier` has it.
pub spec fn Racks.moves(self, machine: Machine, name: Text, earlier: Racks) -> Bool {
  @has_joined(machine, name) and every other: Machine {
    other == machine or @by_machine.get(other) == earlier.by_machine.get(other)
  }
}

// It has what `earlier` has, and those of `machines` that are new are in the rack of that name.
pub spec fn Racks.adds(self, machines: [Machine], name: Text?, earlier: Racks) -> Bool {
  every machine: Machine {
    if earlier.by_machine.has(machine) or not machines.has(machine) {
      @by_machine.get(machine) == earlier.by_machine.get(machine)
    } else {
      @has_joined(machine, name)
    }
  }
}

pub spec fn Racks.has_joined(self, machine: Machine, name: Text?) -> Bool {
  @by_machine.get(machine) is some(rack) and match rack {
    :named(own) => name == own
    :alone(own) => name is none and own == machine
  }
}

// No machine has changed its rack.
pub spec fn Racks.follows(self, earlier: Racks) -> Bool {
  every machine: Machine {
    not earlier.by_machine.has(machine)
      or @by_machine.get(machine) == earlier.by_machine.get(machine)
  }
}

pub fn Racks.of(self, machine: Machine) -> read Rack { @by_machine[machine] }

pub fn Racks.is_in(self, machine: Machine, name: Str) -> Bool {
  @by_machine.get(machine) is some(:named(own)) and own == name
}

pub spec fn Racks.are_apart(self, a: Machine, b: Machine) -> Bool {
  @by_machine.get(a) is some(one) and @by_machine.get(b) is some(other) and one != other
}

// The trio's machines are in three different racks.
pub spec fn Racks.allows(self, trio: Trio) -> Bool {
  @are_apart(trio.low, trio.middle)
    and @are_apart(trio.middle, trio.high)
    and @are_apart(trio.low, trio.high)
}

pub proof fn move_keeps_apart(before: Racks, after: Racks, mover: Machine, name: Text, trio: Trio) {
  require after.moves(mover, name, before) and before.allows(trio)
  require not trio.has(mover) or every other: Machine {
    other == mover or not trio.has(other) or not before.is_in(other, name)
  }

  claim after.allows(trio)
}

// Whether `mover` is one of these machines, and moving it to that rack would put it with another.
pub fn Racks.would_crowd(self, machines: [Machine], mover: Machine, name: Str) -> Bool {
  machines.has(mover) and machines.any(other => other != mover and @is_in(other, name))
}

// Whether these machines are in three or more racks.
pub fn Racks.span_three(self, machines: [Machine]) -> Bool {
  claim result == any trio: Trio { @allows(trio) and trio.is_among(machines) }

  first = machines.first() else return false
  second = machines.first_where(machine => @of(machine) != @of(first)) else return false
  third = machines.first_where(
    machine => @of(machine) != @of(first) and @of(machine) != @of(second)
  ) else return false
  prove @allows(Trio(first, second, third)) and Trio(first, second, third).is_among(machines)
  true
}

// How many of these machines there are in each rack that has any.
pub fn Racks.sizes(self, machines: [Machine]) -> List<Int> {
  var sizes = Map<Rack, Int>()
  for machine in machines { sizes.increment(@of(machine)) }
  sizes.values()
}

// How many allowed trios can be chosen from these machines.
pub fn Racks.allowed_trios(self, machines: [Machine]) -> i128 {
  // The ways to choose machines from different racks, among the racks so far.
  var singles: i128 = 0, pairs: i128 = 0, trios: i128 = 0
  for size in @sizes(machines) {
    trios += pairs * size
    pairs += singles * size
    singles += size
  }

  trios
}
