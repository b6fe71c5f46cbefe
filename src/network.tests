fn Network.arrivals(edit self, now: Int) -> List<Packet> {
  var packets = List<Packet>()
  while @next_arrival(now) is some(packet) { packets.push(packet) }
  packets
}

// Sends the numbers below 1,000 at tick 0, and returns them as they arrive.
fn numbers_through(faults: Faults, seed: u64 = 1) -> List<Int> {
  var network = Network(faults, seed)
  for number in 0..1000 { network.send(:poll(number, 0), 0) }
  expect network.arrivals(0).is_empty()
  network.arrivals(faults.delay)
    .filter_map(packet => if packet is :poll(number, _) { number } else { none })
}

const perfect = Faults { loss: 0, repeats: 0, delay: 1 }

test "each kind of fault happens only when asked for, and about as often" {
  in_order = List.filled_by(1000, number => number)
  expect numbers_through(perfect) == in_order
  expect 650 < numbers_through(Faults { ..perfect, loss: 30 }).size < 750
  expect numbers_through(Faults { ..perfect, loss: 100 }).is_empty()
  expect 1150 < numbers_through(Faults { ..perfect, repeats: 20 }).size < 1250

  delayed = numbers_through(Faults { ..perfect, delay: 5 })
  expect delayed != in_order and delayed.sorted() == in_order
}

test "the seed decides the faults" {
  faults = Faults { loss: 30, repeats: 20, delay: 5 }
  expect numbers_through(faults, 7) == numbers_through(faults, 7)
  expect numbers_through(faults, 7) != numbers_through(faults, 8)
}

fn offer(from: Machine, to: Machine) -> Packet {
  :letter(Letter { from, to, block: 0, message: :offer })
}

test "a cut stops only what crosses it, until it's healed" {
  packets = [
    offer(1, 2),
    offer(2, 3),
    offer(3, 2),
    offer(3, 4),
    :poll(1, 0),
    :news(2, 0, []),
    :poll(3, 0),
  ]
  var network = Network(perfect, 1)
  network.cut([1, 2])
  for packet in packets { network.send(packet, 0) }
  expect network.arrivals(1) == [offer(1, 2), offer(3, 4), :poll(3, 0)]

  network.heal()
  for packet in packets { network.send(packet, 1) }
  expect network.arrivals(2) == packets
}
