// Chooses who sits in which group, and never seats two machines of one rack together. It aims to
// give every machine the same number of seats, and to seat no two machines together twice, since a
// repeated pair adds a fatal trio and no partner.
//
// Every node has to make the same choices, so nothing here may depend on anything but its
// arguments.
import ./racks { Racks }
import ./trio { Machine, Trio }

pub type Seating {
  pub readonly machines: List<Machine>,
  pub readonly racks: read Racks,
  pub readonly groups: Set<Trio>,
  // The groups that each machine sits in.
  seats: Map<Machine, List<Trio>>,
}
  claim every _, held in @seats {
    every group in held { @groups.has(group) }
  }

spec fn are_from(seats: Map<Machine, List<Trio>>, groups: [Trio]) -> Bool {
  every _, held in seats {
    every group in held { groups.has(group) }
  }
}

spec fn Seating.allows(self, handover: Handover) -> Bool {
  @groups.has(handover.before)
    and not @groups.has(handover.after)
    and if @racks.allows(handover.before) { @racks.allows(handover.after) }
    and if handover.before.is_among(@machines) { handover.after.is_among(@machines) }
}

// A group before and after one of its members gives its seat to another machine.
pub data Handover { before: Trio, after: Trio }

// Every member of `groups` has to be in `machines`.
pub fn Seating.new(machines: [Machine], racks: Racks, groups: [Trio]) -> Seating {
  claim result.machines == machines and identical(result.racks, racks)
  claim every group: Trio { result.groups.has(group) == groups.has(group) }

  var seats = Map.of(machines, machine => (machine, List<Trio>()))
  for group in groups {
    invariant are_from(seats, groups)

    for member in group.members() {
      invariant are_from(seats, groups)

      seats[member].push(group)
    }
  }

  Seating { machines, racks, groups: Set.of(groups), seats }
}

// Returns an allowed trio that isn't a group yet, or none if they all are. It includes as many of
// `survivors` as it can, since they have the data already, and then the machines with fewest seats.
pub fn Seating.new_group(self, survivors: [Machine]) -> Trio? {
  claim if result is some(group) {
    group.is_among(@machines) and @racks.allows(group) and not @groups.has(group)
  }

  claim if result is none {
    every trio: Trio {
      if trio.is_among(@machines) and @racks.allows(trio) { @groups.has(trio) }
    }
  }

  firsts = @candidates(survivors, [])
  for i, first in firsts {
    invariant every trio: Trio {
      if trio.is_among(@machines) and @racks.allows(trio) and firsts[..i].has(trio.low) {
        @groups.has(trio)
      }
    }

    seconds = @candidates(survivors, [first])
    for j, second in seconds {
      invariant every trio: Trio {
        if trio.is_among(@machines)
            and @racks.allows(trio)
            and trio.low == first
            and seconds[..j].has(trio.middle) {
          @groups.has(trio)
        }
      }

      thirds = @candidates(survivors, [first, second])
      for k, third in thirds {
        invariant every trio: Trio {
          if trio.low == first and trio.middle == second and thirds[..k].has(trio.high) {
            @groups.has(trio)
          }
        }

        group = Trio(first, second, third)
        if not @groups.has(group) { return group }
      }
    }
  }

  none
}

// Returns a seat for the machine with the fewest to take from the machine with the most, or none
// if they're within one of each other, or racks rule out every such seat.
pub fn Seating.next_handover(self) -> Handover? {
  claim if result is some(handover) { @allows(handover) }

  taker = try @machines.min_by(machine => @seats[machine].size)
  giver = try @machines.max_by(machine => @seats[machine].size)
  if @seats[giver].size - @seats[taker].size <= 1 { return none }

  var choices = List<(Int, Handover)>()
  for before in @seats[giver] {
    invariant every choice in choices { @allows(choice.1) }

    staying = before.members().filter(member => member != giver)
    if not @can_sit_with(taker, staying) { continue }
    after = Trio(staying[0], staying[1], taker)
    if not @groups.has(after) {
      choices.push((@times_met(taker, staying), Handover { before, after }))
    }
  }

  (_, handover) = try choices.min_by(((times_met, _)) => times_met)
  handover
}

// The machines that could sit beside those already chosen, best first.
fn Seating.candidates(self, survivors: [Machine], chosen: [Machine]) -> List<Machine> {
  claim every machine: Machine {
    result.has(machine) == (@machines.has(machine) and @can_sit_with(machine, chosen))
  }

  @machines
    .filter(machine => @can_sit_with(machine, chosen))
    .sorted_by(
      machine => (not survivors.has(machine), @times_met(machine, chosen), @seats[machine].size)
    )
}

fn Seating.can_sit_with(self, machine: Machine, others: [Machine]) -> Bool {
  others.all(other => @racks.of(other) != @racks.of(machine))
}

// This looks at the candidate's groups, since one of `others` may be a small rack's machine that
// sits in nearly all of them.
fn Seating.times_met(self, machine: Machine, others: [Machine]) -> Int {
  @seats[machine].sum(group => others.count(other => group.has(other)))
}
