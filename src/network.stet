// A simulated network that loses, repeats, delays and reorders packets, and can be cut in two.
// The same seed gives the same faults.
import random
import ./layout { Change }
import ./node { Letter, Positive }
import ./trio { Machine }

pub type Percent = Int where 0 <= it <= 100

// A packet takes from 1 to `delay` ticks.
pub data Faults { loss: Percent, repeats: Percent, delay: Positive }

pub type Packet =
  | letter(Letter)
  | poll(from: Machine, heard: Size)                       // To the operator.
  | news(to: Machine, first: Size, changes: List<Change>)  // From the operator.

// `serial` breaks ties, so that the order of arrival doesn't depend on how the heap is built.
data Flight { arrival: Int, serial: Int, packet: Packet }

pub type Network {
  faults: Faults,
  rng: random.Rng,
  flights: Heap<Flight> = Heap(),
  launched: Int = 0,
  // These machines can reach each other, but not the rest or the operator.
  pub readonly cut_off: Set<Machine> = Set(),
}
  // It never makes up a packet, or alters one.
  claim every method except [send] {
    every packet: Packet { not @carries(packet) or (old self).carries(packet) }
  }

pub spec fn Network.carries(self, packet: Packet) -> Bool {
  any flight in @flights.items() { identical(flight.packet, packet) }
}

// News is on its way to this machine that ends after that many changes.
pub spec fn Network.carries_news(self, machine: Machine, end: Int) -> Bool {
  any packet: Packet {
    @carries(packet)
      and packet is :news(to, first, changes)
      and to == machine
      and first + changes.size == end
  }
}

pub fn Network.new(faults: Faults, seed: u64) -> Network {
  claim every packet: Packet { not result.carries(packet) }

  Network { faults, rng: random.new(seed) }
}

pub fn Network.cut(edit self, machines: [Machine]) { @cut_off.extend(machines) }

pub fn Network.heal(edit self) { @cut_off.clear() }

pub fn Network.send(edit self, packet: Packet, now: Int) {
  claim every each: Packet {
    if @carries(each) { (old self).carries(each) or identical(each, packet) }
  }

  copies = if @rng.below(100) < @faults.repeats { 2 } else { 1 }
  for _ in 0..copies {
    if @rng.below(100) < @faults.loss { continue }
    arrival = now + 1 + @rng.below(@faults.delay)
    @flights.push(Flight { arrival, serial: @launched, packet }, arrives_before)
    @launched += 1
  }
}

// Returns the next packet that has arrived by now. One that arrives at a cut is lost.
pub fn Network.next_arrival(edit self, now: Int) -> Packet? {
  claim if result is some(packet) { (old self).carries(packet) }

  while @flights.peek() is some(first) and first.arrival <= now {
    flight = try @flights.pop(arrives_before)
    if not @crosses_cut(flight.packet) { return flight.packet }
  }

  none
}

// The letters that are on their way with a block's contents.
pub fn Network.copies_in_flight(self) -> List<Letter> {
  claim every letter: Letter {
    result.has(letter) == (@carries(:letter(letter)) and letter.message is :contents(_))
  }

  @flights.unordered().filter_map(flight => {
    if flight.packet is :letter(letter) and letter.message is :contents(_) { letter } else { none }
  })
}

// For each piece of news that's on its way, its receiver, and how many changes that will have
// heard.
pub fn Network.news_in_flight(self) -> List<(Machine, Int)> {
  claim every to: Machine, end: Int { result.has((to, end)) == @carries_news(to, end) }

  @flights.unordered().filter_map(flight => {
    if flight.packet is :news(to, first, changes) { (to, first + changes.size) } else { none }
  })
}

fn Network.crosses_cut(self, packet: Packet) -> Bool {
  match packet {
    :letter(letter) => @cut_off.has(letter.from) != @cut_off.has(letter.to)
    :poll(machine, _) | :news(machine, _, _) => @cut_off.has(machine)
  }
}

fn arrives_before(a: Flight, b: Flight) -> Bool { (a.arrival, a.serial) < (b.arrival, b.serial) }
