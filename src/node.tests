import random
import ./layout { Change }
import ./trio { Trio }

// Block 0 starts in the group 1 2 3, moves to 4 5 6 when machine 3 leaves, and then moves to 1 2 4
// when machines 5 and 6 do.
const history: List<Change> = [
  :join([1, 2, 3, 4, 5, 6], none),
  :write(1),
  :depart([3]),
  :depart([5, 6]),
]

// Works out the view alone, where the cluster would share another node's.
fn Node.hear(edit self, first: Size, changes: [Change], now: Int) {
  var view = copy @view
  view.hear(first, changes)
  if view.heard > @view.heard { @adopt(view, now) }
}

fn node_after(id: Machine, changes: Size) -> Node {
  var node = Node(id, Policy { seats: 1, room: 5 }, Pace { rate: 2, timeout: 10 })
  node.hear(0, history[..changes], 0)
  node
}

fn holder_after(id: Machine, changes: Size) -> Node {
  var node = node_after(id, changes)
  node.store(0, 77, 0)
  node
}

fn Node.gets(edit self, from: Machine, message: Message, now: Int = 0) -> ignorable Message? {
  @receive(Letter { from, to: @id, block: 0, message }, now)
}

fn version_after(changes: Size) -> Int { node_after(1, changes).home(0).version }

expect [2, 3, 4].filter_map(changes => node_after(1, changes).home(0).group)
  == [Trio(1, 2, 3), Trio(4, 5, 6), Trio(1, 2, 4)]

test "a block is offered, requested, sent and confirmed" {
  var holder = holder_after(1, 2), member = node_after(2, 2)
  expect holder.tick(0).map(letter => letter.to) == [2, 3]
  expect member.gets(1, :offer) == :request
  expect holder.gets(2, :request) == :contents(77)
  expect member.gets(1, :contents(77)) == :confirm(version_after(2))
  expect member.disk[0].contents == 77

  holder.gets(2, :confirm(version_after(2)))
  expect holder.tick(9).is_empty()
  expect holder.tick(10).map(letter => letter.to) == [3]

  holder.gets(3, :confirm(version_after(2)))
  expect holder.is_idle() and holder.disk.has(0)
}

test "a second offer brings no second copy, until the first request times out" {
  var member = node_after(2, 2)
  expect member.gets(1, :offer, now: 0) == :request
  expect member.gets(3, :offer, now: 9) is none
  expect member.gets(3, :offer, now: 10) == :request
}

test "an old copy stays until three different members have confirmed" {
  var holder = holder_after(1, 3)
  for from in [4, 4, 5, 5, 2] { holder.gets(from, :confirm(version_after(3))) }
  expect holder.disk.has(0)
  holder.gets(6, :confirm(version_after(3)))
  expect holder.disk.is_empty() and holder.is_idle()
}

test "a confirmation counts for nothing once the block has moved on" {
  var holder = holder_after(6, 3)
  holder.gets(4, :confirm(version_after(3)))
  holder.hear(0, history, 0)

  // Machine 4 is in both groups, but its receipt is old. So is this late letter.
  holder.gets(4, :confirm(version_after(3)))
  for from in [1, 2] { holder.gets(from, :confirm(version_after(4))) }
  expect holder.disk.has(0)
  holder.gets(4, :confirm(version_after(4)))
  expect holder.disk.is_empty()
}

test "an outsider neither takes a copy nor vouches for the one that it's about to drop" {
  var outsider = node_after(1, 3), leaver = holder_after(1, 3)
  expect outsider.gets(2, each(:offer, :contents(77), :request)) is none
  expect outsider.disk.is_empty()
  expect leaver.gets(2, :offer) is none
}

test "news that's repeated or has a gap is ignored" {
  var node = node_after(1, 2)
  node.hear(0, history[..1], 0)
  node.hear(3, history[3..], 0)
  expect node.view.heard == 2
  node.hear(1, history[1..], 0)
  expect node.view.heard == 4 and node.view.layout.members == [1, 2, 4]
}

test "a block that's written before its news arrives is kept, and offered then" {
  var node = holder_after(1, 0)
  expect node.tick(0).is_empty()
  node.hear(0, history[..2], 1)
  expect node.tick(1).size == 2
}

test "a node offers no more blocks in a tick than its rate" {
  var node = node_after(1, 0)
  node.hear(0, [:join([1, 2, 3], none), :write(3)], 0)
  for block in 0..3 { node.store(block, 77, 0) }
  expect node.tick(0).map(letter => letter.block) == [0, 0, 1, 1]
  expect node.tick(1).map(letter => letter.block) == [2, 2]
}

// Here any letter that was ever sent may arrive again at any time, and each node hears the news
// when it pleases. Four machines take turns to leave and return, so a block keeps revisiting old
// groups.
test "a block never falls below three copies, whatever the mail does" {
  var rng = random.new(each(0..100))
  var changes: List<Change> = [:join([1, 2, 3], none), :write(1), :join([4], none)]
  for _ in 0..8 {
    machine = 1 + rng.below(4)
    changes.extend([:depart([machine]), :join([machine], none)])
  }

  var nodes = List.filled_by(4, index => node_after(index + 1, 0)), mail = List<Letter>()
  for edit node in nodes[..3] { node.store(0, 77, 0) }

  for now in 0..3000 {
    edit node = nodes[rng.below(4)]
    if node.view.heard < changes.size and rng.below(40) == 0 {
      node.hear(0, changes[..node.view.heard + 1], now)
    }

    mail.append(node.tick(now))
    letter = rng.choice(if rng.below(4) == 0 { mail[..] } else { mail.last_items(8) }) else continue
    if nodes[letter.to - 1].receive(letter, now) is some(message) {
      mail.push(Letter { from: letter.to, to: letter.from, block: 0, message })
    }

    expect nodes.count(each => each.disk.has(0)) >= 3
  }
}
