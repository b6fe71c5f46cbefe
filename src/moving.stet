part of cluster

// Moving a machine to another rack. No copy changes hands, so nothing can mend a move that puts two
// copies of a block too close together. Such a move is refused.

pub fn Cluster.move(edit self, machine: Machine, rack: Text) {
  // A move touches no disk, and a refused one changes nothing.
  claim identical(self, Cluster { ..old self, operator: @operator })
  claim if fails or (old @operator).layout.racks.is_in(machine, rack) { identical(self, old self) }
  claim if succeeds {
    (old @operator).layout.members.has(machine)
      and @operator.layout.racks.moves(machine, rack, (old @operator).layout.racks)
  }

  @check_serving([machine])
  if @operator.layout.racks.is_in(machine, rack) { return }
  if @operator.layout.group_in_the_way(machine, rack) is some(group) {
    fail Refusal.crowds_group(group, rack)
  }

  var moved = copy @operator.layout.racks
  moved.move(machine, rack)
  @check_copies(machine, moved)
  @check_nodes(machine, rack)
  @check_mail(machine, rack)
  @operator.announce(:move(machine, rack), @census, @network)
}

// The groups don't say where every copy is, since a block may be waiting or on its way to another.
fn Cluster.check_copies(self, machine: Machine, moved: Racks) {
  for block, _ in @nodes[machine].disk {
    keepers = @keepers(block)
    if @operator.layout.racks.span_three(keepers) and not moved.span_three(keepers) {
      fail Refusal.crowds_block(keepers.sorted())
    }
  }
}

// A node that's behind on the news may be about to drop a copy, for a group that has since gone.
fn Cluster.check_nodes(self, machine: Machine, rack: Str) {
  for _, node in @nodes {
    for block, _ in node.disk {
      if not node.belongs_here(block) { @check_drop(block, node.home(block), machine, rack) }
    }
  }
}

// So may one whose next news was sent before that group went. News that ends at the same change
// leads any node to the same layout, so one stand-in can hear it all, from the oldest on.
fn Cluster.check_mail(self, machine: Machine, rack: Str) {
  unheard = @network.news_in_flight()
    .filter(((to, end)) => @nodes.get(to) is some(node) and node.heard < end)
    .sorted_by(((_, end)) => end)
  (first, _) = unheard.first() else return

  var stand_in = copy @nodes[first]
  for (_, end) in unheard {
    if end == stand_in.heard { continue }
    stand_in.hear(0, @operator.changes[..end], @now)
    for block, home in stand_in.layout.placement.homes { @check_drop(block, home, machine, rack) }
  }
}

// A drop for an old home counts on that home's group. If some of those have since dropped their own
// copies, it counts on whoever else has kept one.
fn Cluster.check_drop(self, block: Block, home: Home, machine: Machine, rack: Str) {
  layout = @operator.layout
  group = home.group else return
  if home == layout.placement.home(block) { return }

  if layout.racks.would_crowd(group.members(), machine, rack)
      or layout.racks.would_crowd(@keepers(block), machine, rack) {
    fail Refusal.old_news
  }
}

// The machines that have a copy, or had one when they failed.
fn Cluster.keepers(self, block: Block) -> List<Machine> {
  claim every machine: Machine { result.has(machine) == @has_kept(machine, block) }

  @census.holders[block] + @last_disks.keys().filter(machine => @last_disks[machine].has(block))
}
