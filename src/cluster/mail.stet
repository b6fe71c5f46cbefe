part of cluster

// What happens when a packet arrives.

// Returns false if nothing more arrives in this tick.
fn Cluster.deliver_next(edit self) -> Bool {
  // The operator's own news is always safe to act on.
  prove every block: Block {
    @can_drop_for(block, @home_after(@operator.changes.size, block))
  } by {
    latest_news_is_safe(self, block)
  }

  match @network.next_arrival(@now) else return false {
    :letter(letter) => @deliver_letter(letter)
    :poll(from, heard) => if heard < @operator.changes.size {
      @network.send(:news(from, heard, @operator.changes[heard..]), @now)
    }
    :news(to, first, changes) => {
      prove (old @network).carries_news(to, first + changes.size)
      @deliver_news(to, first, changes)
    }
  }

  true
}

// Hands the letter to its node, notes any copy that was saved or dropped, and sends the answer.
fn Cluster.deliver_letter(edit self, letter: Letter) {
  proved require not (letter.message is :contents(_) and @operator.written_off.has(letter.block))
  proved require @can_trust_letter(letter)

  Letter { from, to, block, .. } = letter
  edit node = @nodes.get(to) else return
  answer = node.receive(letter, @now)
  (was_held, is_held) = (@census.holds(to, block), node.disk.has(block))
  is_dropped = was_held and not is_held

  if is_dropped { record_drop(edit @highest_drop, block, node.home(block)) }
  if is_held and not was_held { @copied += 1 }
  @census.record(to, block, is_held)
  @peak = max(@peak, @census.fatal_count())
  if answer is some(message) {
    @network.send(:letter(Letter { from: to, to: from, block, message }), @now)
  }

  // A drop rests on three confirmations. It's on record, so whatever could be trusted still can be.
  proof {
    spec dropped: Block? = if is_dropped { block } else { none }
    if is_dropped { drop_is_backed(old self, letter, @nodes[to].home(block)) }
    prove @breaks_only(old self, to, dropped)
    prove @keeps_trust_since(old self)
    prove @risks_no_drop_since(old self)
    prove @keeps_copies_since(old self, dropped)
  }

  if is_dropped { @recall_failed_copies(block) }

  prove @keeps_copies_since(
    old self,
    if @has_three_racks_with_failed(block) { block } else { none },
  )
}

fn Cluster.deliver_news(edit self, to: Machine, first: Size, changes: [Change]) {
  spec end = first + changes.size
  proved require is_excerpt(first, changes, @operator.changes)
  proved require if @nodes.get(to) is some(node) and node.view.heard < end {
    every block: Block { @can_drop_for(block, @home_after(end, block)) }
  }

  if not (@nodes.get(to) is some(node) and node.view.needs(first, first + changes.size)) { return }
  view = @view_after(@nodes[to].view, first, changes)
  @nodes[to].adopt(view, @now)
  prove every block: Block { @nodes[to].home(block) == @home_after(end, block) }
}

// The view that `start` comes to when it hears this news. Every node would work out the same
// layouts, and the simulation has just one processor for them all. So this goes on from the latest
// view that any node has reached on the way, which changes nothing but the time taken.
fn Cluster.view_after(self, take start: View, first: Size, changes: [Change]) -> View {
  proved require start.is_from(@settings.policy, @operator.changes)
  proved require is_excerpt(first, changes, @operator.changes)
  proved require first <= start.heard < first + changes.size
  claim result.heard == first + changes.size and result.is_from(@settings.policy, @operator.changes)
  claim result.layout.placement.follows(start.layout.placement)

  spec heard = start.heard
  var view = start
  for _, node in @nodes {
    if view.heard < node.view.heard <= first + changes.size { view = node.view }
  }

  proof replay_raises_versions(@settings.policy, @operator.changes[..view.heard], heard)
  view.hear(first, changes)
  view
}
