// The names that the whole program shares.

// Machines are numbered from 1 in the order that they join, and a number is never used again.
pub type Machine = Int

// Blocks are numbered from 0 in the order that they're written.
pub type Block = Int

// Three different machines. They're kept in order, so equal sets are equal values.
pub data Trio { low: Machine, middle: Machine, high: Machine } where low < middle < high

pub Trio is Ordered

pub Trio is Shown {
  fn text(self) -> Text { "{@low} {@middle} {@high}" }
}

pub fn Trio.new(a: Machine, b: Machine, c: Machine) -> Trio {
  require a != b and b != c and a != c
  claim every machine: Machine {
    result.has(machine) == (machine == a or machine == b or machine == c)
  }

  Trio {
    low: min(a, min(b, c)),
    middle: max(min(a, b), min(max(a, b), c)),
    high: max(a, max(b, c)),
  }
}

pub fn Trio.has(self, machine: Machine) -> Bool {
  machine == @low or machine == @middle or machine == @high
}

pub fn Trio.members(self) -> [Machine; 3] {
  claim every machine: Machine { result.has(machine) == @has(machine) }

  [@low, @middle, @high]
}

// Each two of the members, with the lower number first.
pub fn Trio.pairs(self) -> [(Machine, Machine); 3] {
  [(@low, @middle), (@low, @high), (@middle, @high)]
}

// The other two members.
pub fn Trio.without(self, member: Machine) -> [Machine; 2] {
  require @has(member)
  claim every machine: Machine {
    (machine == result[0] or machine == result[1]) == (@has(machine) and machine != member)
  }

  [if member == @low { @middle } else { @low }, if member == @high { @middle } else { @high }]
}

pub spec fn Trio.is_among(self, machines: [Machine]) -> Bool {
  machines.has(@low) and machines.has(@middle) and machines.has(@high)
}

// How many machines the two trios have in common.
pub fn Trio.overlap(self, other: Trio) -> Int { @members().count(machine => other.has(machine)) }

// How many different trios can be chosen from this many machines.
pub fn possible_trios(machines: u32) -> i128 {
  count = i128(machines)
  count * (count - 1) * (count - 2) / 6
}

expect Trio(9, 2, 5) == Trio(5, 9, 2)
expect "{Trio(9, 2, 5)}" == "2 5 9"
expect [1, 2, 3].map(member => Trio(1, 2, 3).without(member)) == [[2, 3], [1, 3], [1, 2]]
expect Trio(1, 2, 3).overlap(Trio(2, 3, 4)) == 2
expect [0, 2, 3, 12].map(machines => possible_trios(u32(machines))) == [0, 0, 1, 220]
