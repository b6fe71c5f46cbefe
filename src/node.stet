// The rules that every machine follows. A node knows only its own disk, the operator's changes as
// far as it has heard them, and its mail, which may be lost, repeated or late.
//
// Whoever holds a block offers it to each member of the block's group, until that member confirms
// that it has a copy. A holder outside the group drops its copy when all three have confirmed.
//
// A confirmation names the version of the block's home, and counts for no other. That's what makes
// a drop safe. Take the latest version at which anyone dropped the block: its three members each
// had a copy at that version, and could only have dropped theirs at a later one.
import ./chores { Chores }
import ./layout { Policy }
import ./placement { Home }
import ./trio { Block, Machine }
import ./view { View }

pub type Message =
  | offer    // "I have this block, and you're in its group."
  | request  // "Send it to me."
  | contents(u64)
  | confirm(version: Int)  // "I have a copy, and I'm in the group that has this version."

pub data Letter { from: Machine, to: Machine, block: Block, message: Message }

pub type Positive = u32 where it >= 1

// A node offers `rate` blocks in a tick, and waits `timeout` ticks before it tries one again.
pub data Pace { rate: Positive, timeout: Size }

pub data Receipt { from: Machine, version: Int }
pub data Replica { contents: u64, receipts: List<Receipt> = [] }

pub type Node {
  pub readonly id: Machine,
  pace: Pace,
  pub readonly view: View,
  pub readonly disk: Map<Block, Replica> = Map(),
  chores: Chores = Chores(),
  // When each missing block was last requested, so that two offers don't bring two copies.
  requested: Map<Block, Int> = Map(),
}
  claim every method { @view.layout.placement.follows(old @view.layout.placement) }
  claim every method except [adopt] { identical(@view, old @view) }
  claim every block: Block, receipt: Receipt {
    if @has_receipt(block, receipt) { receipt.version <= @home(block).version }
  }
  claim every pub method {
    if (old self).tends_every_block() { @tends_every_block() }
  }
  // Only a letter can add a receipt, or release a node from its promise to keep a copy.
  claim every method except [receive, accept_receipt] {
    (every block: Block, version: Int {
      @keeps(block, version) or not (old self).keeps(block, version)
    })
      and every block: Block, receipt: Receipt {
        not @has_receipt(block, receipt) or (old self).has_receipt(block, receipt)
      }
  }

// What a confirmation promises: the node has a copy, and only a higher version could let it go.
pub spec fn Node.keeps(self, block: Block, version: Int) -> Bool {
  @disk.has(block)
    and (@home(block).version > version
      or (@home(block).version == version and @belongs_here(block)))
}

pub spec fn Node.has_receipt(self, block: Block, receipt: Receipt) -> Bool {
  @disk.get(block) is some(replica) and replica.receipts.has(receipt)
}

// Every other member of the block's group has confirmed its present version.
pub spec fn Node.is_confirmed(self, block: Block) -> Bool {
  version = @home(block).version
  @home(block).group is some(group)
    and (group.low == @id or @has_receipt(block, Receipt { from: group.low, version }))
    and (group.middle == @id or @has_receipt(block, Receipt { from: group.middle, version }))
    and (group.high == @id or @has_receipt(block, Receipt { from: group.high, version }))
}

// A held block that has a group is either confirmed and at home here, or still being offered.
spec fn Node.tends(self, block: Block) -> Bool {
  if @disk.has(block) and @home(block).group is not none {
    if @is_confirmed(block) { @belongs_here(block) } else { @chores.due.has(block) }
  }
}

pub spec fn Node.tends_every_block(self) -> Bool {
  every block: Block { @tends(block) }
}

pub fn Node.new(id: Machine, policy: Policy, pace: Pace) -> Node {
  Node { id, pace, view: View(policy) }
}

// Whether every block that it holds is confirmed, as far as it has heard.
pub fn Node.is_idle(self) -> Bool {
  claim if result and @tends_every_block() {
    every block: Block {
      if @disk.has(block) and @home(block).group is some(group) {
        group.has(@id) and @is_confirmed(block)
      }
    }
  }

  @chores.is_empty()
}

// Takes up the view that news has led to, and looks again at each block that it holds.
pub fn Node.adopt(edit self, view: View, now: Int) {
  proved require view.layout.placement.follows(@view.layout.placement)
  claim identical(@view, view) and identical(@disk, old @disk)

  @view = view
  blocks = @disk.keys()
  for done, block in blocks {
    invariant every each: Block {
      if blocks[..done].has(each) and @home(each).group is not none {
        @is_confirmed(each) or @chores.due.has(each)
      }
    }

    @review(block, now)
  }
}

// Saves a block from a client or from another node.
pub fn Node.store(edit self, block: Block, contents: u64, now: Int) {
  claim if (old @disk).has(block) {
    identical(@disk, old @disk)
  } else {
    @disk.get(block) is some(replica)
      and replica.contents == contents
      and replica.receipts.is_empty()
  }

  claim every other: Block { other == block or @disk.get(other) == (old @disk).get(other) }

  if @disk.has(block) { return }
  @disk[block] = Replica { contents }
  @requested.swap_remove(block)
  @review(block, now)
}

// Returns this tick's offers.
pub fn Node.tick(edit self, now: Int) -> List<Letter> {
  claim identical(@disk, old @disk)
  claim every letter in result { letter.message is :offer }

  var offers = List<Letter>()
  for _ in 0..@pace.rate {
    block = @chores.take_next(now) else break
    for to in @unconfirmed(block) {
      offers.push(Letter { from: @id, to, block, message: :offer })
    }

    @chores.add(block, now + @pace.timeout)
  }

  offers
}

// Handles one letter, and returns the answer to its sender, if there is one.
pub fn Node.receive(edit self, letter: Letter, now: Int) -> Message? {
  spec block = letter.block

  // A copy is dropped only by an outsider, and only when each of the three members has confirmed
  // the block's present version, in this letter or an earlier one.
  claim if (old @disk).has(block) and not @disk.has(block) {
    @home(block).group is some(group) and not group.has(@id) and every member in group.members() {
      (old @disk)[block].receipts.has(Receipt { from: member, version: @home(block).version })
        or (letter.from == member and letter.message == :confirm(@home(block).version))
    }
  }

  // A node confirms only a copy that it has, and that it's meant to keep at that version.
  claim if result is some(:confirm(version)) {
    @disk.has(block)
      and version == @home(block).version
      and @home(block).group is some(group)
      and group.has(@id)
  }

  // A receipt is only ever kept for a confirmation that arrived, and for that block.
  claim if @disk.get(block) is some(replica) {
    every receipt in replica.receipts {
      (letter.from == receipt.from and letter.message == :confirm(receipt.version))
        or ((old @disk).get(block) is some(earlier) and earlier.receipts.has(receipt))
    }
  }

  // Copies come only from copies.
  claim if result is some(:contents(_)) { (old @disk).has(block) }
  claim if @disk.has(block) { (old @disk).has(block) or letter.message is :contents(_) }

  claim every other: Block { other == block or @disk.get(other) == (old @disk).get(other) }

  match letter.message {
    :offer => @answer_offer(letter.block, now)
    :request => :contents((try @disk.get(letter.block)).contents)
    :contents(contents) => {
      if not @belongs_here(letter.block) { return none }
      @store(letter.block, contents, now)
      :confirm(@home(letter.block).version)
    }
    :confirm(version) => {
      @accept_receipt(letter.block, Receipt { from: letter.from, version })
      none
    }
  }
}

fn Node.answer_offer(edit self, block: Block, now: Int) -> Message? {
  // One of the two has old news. The offer will come again if it's right.
  if not @belongs_here(block) { return none }
  if @disk.has(block) { return :confirm(@home(block).version) }
  if @requested.get(block) is some(then) and now - then < @pace.timeout { return none }

  @requested[block] = now
  :request
}

fn Node.accept_receipt(edit self, block: Block, receipt: Receipt) {
  home = @home(block)
  if home.group is none or receipt.version != home.version { return }
  edit replica = @disk.get(block) else return
  replica.receipts.retain(earlier => earlier.version == home.version)
  replica.receipts.push_unique(receipt)

  if not @unconfirmed(block).is_empty() { return }
  @chores.finish(block)
  if not @belongs_here(block) { @disk.swap_remove(block) }
}

// Keeps a chore open for a held block for just as long as it has somebody to be offered to.
fn Node.review(edit self, block: Block, now: Int) {
  if @unconfirmed(block).is_empty() { @chores.finish(block) } else { @chores.add(block, now) }
}

// The other members of a held block's group that have yet to confirm it.
fn Node.unconfirmed(self, block: Block) -> List<Machine> {
  claim if @disk.has(block) {
    result.is_empty() == (@home(block).group is none or @is_confirmed(block))
  }

  home = @home(block)
  group = home.group else return []
  group.members().filter(from => {
    from != @id and not @disk[block].receipts.has(Receipt { from, version: home.version })
  })
}

pub fn Node.belongs_here(self, block: Block) -> Bool {
  @home(block).group is some(group) and group.has(@id)
}

// A block that the node hasn't heard of has no group yet, so it's neither offered nor dropped.
pub fn Node.home(self, block: Block) -> Home { @view.home(block) }
