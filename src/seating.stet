// Chooses who sits in which group, and never seats two machines of one rack together. It aims to
// give every machine the same number of seats, and to seat no two machines together twice, since a
// repeated pair adds a fatal trio and no partner.
//
// The same news has to lead to the same layout, so nothing here may depend on anything but its
// arguments.
import ./racks { Racks }
import ./trio { Machine, Trio }

pub type Seating {
  pub readonly machines: List<Machine>,
  pub readonly racks: read Racks,
  pub readonly groups: Set<Trio>,
  // The groups that each machine sits in.
  seats: Map<Machine, List<Trio>>,
  // How many groups each pair of machines shares, with the lower number first.
  meetings: Map<(Machine, Machine), Int>,
}
  claim every machine, held in @seats {
    every group in held { @groups.has(group) and group.has(machine) }
  }
  claim every machine: Machine { not @seats.has(machine) or @machines.has(machine) }

spec fn Seating.allows(self, handover: Handover) -> Bool {
  @groups.has(handover.before)
    and not @groups.has(handover.after)
    and if @racks.allows(handover.before) { @racks.allows(handover.after) }
    and if handover.before.is_among(@machines) { handover.after.is_among(@machines) }
}

// A group before and after one of its members gives its seat to another machine.
pub data Handover { before: Trio, after: Trio }

// How a seat gets from a busy machine to an idle one.
pub type Route = direct | detour

// Every member of `groups` has to be in `machines`.
pub fn Seating.new(machines: [Machine], racks: Racks, groups: [Trio]) -> Seating {
  claim result.machines == machines and identical(result.racks, racks)
  claim every group: Trio { result.groups.has(group) == groups.has(group) }

  seats = Map.of(machines, machine => (machine, List<Trio>()))
  var seating = Seating { machines, racks, groups: Set(), seats, meetings: Map() }
  seating.groups.reserve(groups.size)
  for done, added in groups {
    // Without these two, a proof in layout.stet needs the longer search.
    invariant seating.machines == machines and identical(seating.racks, racks)
    invariant every group: Trio { seating.groups.has(group) == groups[..done].has(group) }

    seating.add(added)
  }

  seating
}

// Leaves it just as `new` would, given the groups with `before` taken out and `after` put last.
pub fn Seating.hand_over(edit self, handover: Handover) {
  claim @machines == old @machines and identical(@racks, old @racks)
  claim every group: Trio {
    @groups.has(group)
      == (group == handover.after or (group != handover.before and (old @groups).has(group)))
  }

  Handover { before, after } = handover
  for done, member in before.members() {
    invariant every machine, held in @seats {
      every group in held {
        @groups.has(group)
          and group.has(machine)
          and not (group == before and before.members()[..done].has(machine))
      }
    }

    @seats[member].retain(group => group != before)
  }

  for pair in before.pairs() { @meetings[pair] -= 1 }
  @groups.swap_remove(before)
  @add(after)
}

pub fn Seating.add(edit self, added: Trio) {
  claim @machines == old @machines and identical(@racks, old @racks)
  claim every group: Trio {
    @groups.has(group) == (group == added or (old @groups).has(group))
  }

  @groups.add(added)
  for pair in added.pairs() { @meetings.increment(pair) }
  for member in added.members() {
    invariant every machine, held in @seats {
      every group in held { @groups.has(group) and group.has(machine) }
    }

    @seats[member].push(added)
  }
}

// Returns an allowed trio that isn't a group yet, or none if they all are. It includes as many of
// `survivors` as it can, since they have the data already, and then the machines with fewest seats.
pub fn Seating.new_group(self, survivors: [Machine]) -> Trio? {
  claim if result is some(group) {
    group.is_among(@machines) and @racks.allows(group) and not @groups.has(group)
  }

  claim if result is none {
    every trio: Trio {
      if trio.is_among(@machines) and @racks.allows(trio) { @groups.has(trio) }
    }
  }

  firsts = @candidates(survivors, [])
  for i, first in firsts {
    invariant every trio: Trio {
      if trio.is_among(@machines) and @racks.allows(trio) and firsts[..i].has(trio.low) {
        @groups.has(trio)
      }
    }

    seconds = @candidates(survivors, [first])
    for j, second in seconds {
      invariant every trio: Trio {
        if trio.is_among(@machines)
            and @racks.allows(trio)
            and trio.low == first
            and seconds[..j].has(trio.middle) {
          @groups.has(trio)
        }
      }

      thirds = @candidates(survivors, [first, second])
      for k, third in thirds {
        invariant every trio: Trio {
          if trio.low == first and trio.middle == second and thirds[..k].has(trio.high) {
            @groups.has(trio)
          }
        }

        group = Trio(first, second, third)
        if not @groups.has(group) { return group }
      }
    }
  }

  none
}

pub fn Seating.next_by(self, route: Route) -> Handover? {
  claim if result is some(handover) { @allows(handover) }

  match route {
    :direct => @next_handover()
    :detour => @next_detour()
  }
}

// Returns a seat that a machine can hand to one with at least two fewer, or none if there's no such
// seat. It prefers the busiest giver, and then the idlest taker.
fn Seating.next_handover(self) -> Handover? {
  claim if result is some(handover) { @allows(handover) }

  (busiest, idlest) = try @uneven_pair(@machines)

  // Only racks can rule this out. Each of the taker's groups is in the way of at most one of the
  // giver's, and the giver has more.
  if @handover(busiest, idlest) is some(handover) { return handover }

  racks = @idlest_first_by_rack()
  for giver in @machines.sorted_by(machine => -@seat_count(machine)) {
    for rack in racks {
      takers = rack[..rack.partition_point(taker => @seat_count(taker) <= @seat_count(giver) - 2)]
      if takers.is_empty() { break }
      if @handover_to_rack(giver, takers) is some(handover) { return handover }
    }
  }

  none
}

// Racks of equal size can always have even seats, but `next_handover` can run out first, if the
// busiest machines have an idle machine's rack in each of their groups. Seats then have to go by
// way of other machines. Returns the next of those moves, or none if the seats are within one of
// each other or the racks differ in size.
//
// The moves come to an end, since each brings two racks' totals closer, or else leaves the totals
// alone and brings two machines of one rack closer.
fn Seating.next_detour(self) -> Handover? {
  claim if result is some(handover) { @allows(handover) }

  (busiest, idlest) = try @uneven_pair(@machines)
  if Set.of(@racks.sizes(@machines)).size > 1 { return none }

  racks = @idlest_first_by_rack()
  for rack in racks {
    if @uneven_pair(rack) is some((giver, taker)) {
      return @handover(giver, taker) else panic("the giver has a seat to spare")
    }
  }

  // Each rack is even within itself, so the busiest machine's has at least two seats more than the
  // idlest one's. Pair off their machines, and one of its groups has no counterpart in the other.
  givers = racks.first_where(rack => rack.has(busiest)) else panic("it's in a rack")
  takers = racks.first_where(rack => rack.has(idlest)) else panic("it's in a rack")
  for giver in reverse givers {
    if @handover_to_rack(giver, takers) is some(handover) { return handover }
  }

  panic("the busier rack has a seat to spare")
}

// The ones with the most seats and the fewest, unless those are within one of each other.
fn Seating.uneven_pair(self, machines: [Machine]) -> (Machine, Machine)? {
  busiest = try machines.max_by(machine => @seat_count(machine))
  idlest = try machines.min_by(machine => @seat_count(machine))
  if @seat_count(busiest) - @seat_count(idlest) <= 1 { none } else { (busiest, idlest) }
}

// Each rack's machines, from the fewest seats up. The racks are in the order of their idlest.
fn Seating.idlest_first_by_rack(self) -> List<List<Machine>> {
  @machines
    .sorted_by(machine => @seat_count(machine))
    .group_by(machine => copy @racks.of(machine))
    .values()
}

// Returns a seat for the first of `takers` that can have one. They're all in one rack, which is
// ruled out at one go if it's in all of the giver's groups, as it is when there are only three.
fn Seating.handover_to_rack(self, giver: Machine, takers: [Machine]) -> Handover? {
  claim if result is some(handover) { @allows(handover) }

  if not @seats[giver].any(group => @can_sit_with(takers[0], group.without(giver))) { return none }

  for taker in takers {
    if @handover(giver, taker) is some(handover) { return handover }
  }

  none
}

// Of the giver's seats that the taker could have, returns the one that brings it most partners.
fn Seating.handover(self, giver: Machine, taker: Machine) -> Handover? {
  require @seats.has(taker)
  claim if result is some(handover) { @allows(handover) }

  var choices = List<(Int, Handover)>()
  for before in @seats[giver] {
    invariant every choice in choices { @allows(choice.1) }

    staying = before.without(giver)
    if not @can_sit_with(taker, staying) { continue }
    after = Trio(staying[0], staying[1], taker)
    if not @groups.has(after) {
      choices.push((@times_met(taker, staying), Handover { before, after }))
    }
  }

  (_, handover) = try choices.min_by(((meetings, _)) => meetings)
  handover
}

// The machines that could sit beside those already chosen, best first.
fn Seating.candidates(self, survivors: [Machine], chosen: [Machine]) -> List<Machine> {
  claim every machine: Machine {
    result.has(machine) == (@machines.has(machine) and @is_apart_from(machine, chosen))
  }

  // This is done for every group, so each rank is worked out just once.
  taken = chosen.map(other => @racks.of(other))
  var ranked = List<(Machine, (Bool, Int, Int))>()
  for done, machine in @machines {
    invariant every each: Machine {
      ranked.map(entry => entry.0).has(each)
        == (@machines[..done].has(each) and @is_apart_from(each, chosen))
    }

    if taken.has(@racks.of(machine)) { continue }
    rank = (not survivors.has(machine), @times_met(machine, chosen), Int(@seat_count(machine)))
    ranked.push((machine, rank))
  }

  ranked.sort_by(entry => entry.1)
  ranked.map(entry => entry.0)
}

spec fn Seating.is_apart_from(self, machine: Machine, others: [Machine]) -> Bool {
  every other in others { @racks.are_apart(machine, other) }
}

fn Seating.seat_count(self, machine: Machine) -> Size { @seats[machine].size }

fn Seating.can_sit_with(self, machine: Machine, others: [Machine]) -> Bool {
  others.all(other => @racks.of(other) != @racks.of(machine))
}

fn Seating.times_met(self, machine: Machine, others: [Machine]) -> Int {
  others.sum(other => @meetings.get((min(machine, other), max(machine, other))) else 0)
}
