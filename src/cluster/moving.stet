part of cluster

// Moving a machine to another rack. No copy changes hands, so nothing can mend a move that puts two
// copies of a block too close together. Such a move is refused.

pub fn Cluster.move(edit self, machine: Machine, rack: Text) {
  // A move touches no disk, and a refused one changes nothing.
  claim identical(self, Cluster { ..old self, operator: @operator })
  claim if fails or (old @operator).layout.racks.is_in(machine, rack) { identical(self, old self) }
  claim if succeeds {
    (old @operator).layout.members.has(machine)
      and @operator.layout.racks.moves(machine, rack, (old @operator).layout.racks)
  }

  // Once all have heard the news, a serving machine is refused only for the sake of the rule on
  // racks.
  claim if fails and (old @operator).layout.members.has(machine) and (old self).has_no_news() {
    any moved: Racks {
      moved.moves(machine, rack, (old @operator).layout.racks) and not (old self).suits(moved)
    }
  }

  @check_serving([machine])
  if @operator.layout.racks.is_in(machine, rack) { return }

  var moved = copy @operator.layout.racks
  moved.move(machine, rack)
  if @operator.layout.group_in_the_way(machine, rack) is some(group) {
    prove not moved.allows(group)
    fail Refusal.crowds_group(group, rack)
  }

  prove if @has_no_news() {
    every _, node in @nodes { identical(node.view.layout.value, @operator.layout) }
  }

  @check_copies(machine, moved)
  @check_nodes(machine, rack)
  @check_mail(machine, rack)
  @operator.announce(:move(machine, rack), @census, @network)

  proof {
    spec racks = @operator.layout.racks
    prove every trio: Trio { racks.allows(trio) == moved.allows(trio) }
    prove every trio: Trio {
      trio.has(machine) or racks.allows(trio) == (old @operator).layout.racks.allows(trio)
    }

    prove every block: Block {
      if (old self).has_three_racks_with_failed(block) { @has_three_racks_with_failed(block) }
    } by {
      cases @census.holds(machine, block)
    }

    prove every block: Block, home: Home {
      if (old self).can_drop_for(block, home)
          and (old self).spares_drop(block, home, machine, rack) {
        @can_drop_for(block, home)
      }
    } by {
      move_spares_drop(old self, machine, rack, racks, block, home)
    }

    sent_news_stands(old self, @operator.changes)
  }
}

// The groups don't say where every copy is, since a block may be waiting or on its way to another.
fn Cluster.check_copies(self, machine: Machine, moved: Racks) {
  claim succeeds == every block: Block {
    if @census.holds(machine, block) and @has_three_racks_with_failed(block) {
      @would_have_three_racks_with_failed(block, moved)
    }
  }

  for block, _ in @nodes[machine].disk {
    keepers = @keepers(block)
    if @operator.layout.racks.span_three(keepers) and not moved.span_three(keepers) {
      fail Refusal.crowds_block(keepers.sorted())
    }
  }
}

// A node that's behind on the news may be about to drop a copy, for a group that has since gone.
fn Cluster.check_nodes(self, machine: Machine, rack: Str) {
  claim succeeds == every holder: Machine, block: Block {
    if @is_outsider(holder, block) {
      @spares_drop(block, @nodes[holder].home(block), machine, rack)
    }
  }

  for _, node in @nodes {
    invariant every holder: Machine, block: Block {
      if @is_outsider(holder, block) and not _rest.has(holder) {
        @spares_drop(block, @nodes[holder].home(block), machine, rack)
      }
    }

    for block, _ in node.disk {
      invariant every each: Block {
        if node.disk.has(each) and not _rest.has(each) and not node.belongs_here(each) {
          @spares_drop(each, node.home(each), machine, rack)
        }
      }

      if not node.belongs_here(block) { @check_drop(block, node.home(block), machine, rack) }
    }
  }
}

// So may one whose next news was sent before that group went. News that ends at the same change
// leads any node to the same layout, so one stand-in can hear it all, from the oldest on.
fn Cluster.check_mail(self, machine: Machine, rack: Str) {
  claim if succeeds {
    every to: Machine, end: Int, block: Block {
      if @awaits(to, end) { @spares_drop(block, @home_after(end, block), machine, rack) }
    }
  }

  claim if fails {
    any to: Machine, end: Int { @awaits(to, end) }
  }

  unheard = @network.news_in_flight()
    .filter(((to, end)) => @nodes.get(to) is some(node) and node.view.heard < end)
    .sorted_by(((_, end)) => end)
  prove every to: Machine, end: Int { unheard.has((to, end)) == @awaits(to, end) }
  prove every news in unheard { @awaits(news.0, news.1) and news.1 <= @operator.changes.size }
  (first, _) = unheard.first() else return

  var stand_in = @nodes[first].view
  for done, (_, end) in unheard {
    invariant stand_in.is_from(@settings.policy, @operator.changes)
    invariant if done == 0 {
      stand_in.heard < unheard[0].1
    } else {
      stand_in.heard == unheard[done - 1].1
    }

    invariant every at in 0..done {
      every block: Block {
        @spares_drop(block, @home_after(unheard[at].1, block), machine, rack)
      }
    }

    if end == stand_in.heard { continue }
    stand_in = @view_after(stand_in, 0, @operator.changes[..end])
    prove every block: Block { @home_after(end, block) == stand_in.home(block) }
    for block, home in stand_in.layout.placement.homes {
      invariant every each in 0..block { @spares_drop(each, stand_in.home(each), machine, rack) }

      @check_drop(block, home, machine, rack)
    }
  }
}

// A drop for an old home counts on that home's group, or on that of a drop that has overtaken it,
// even if they've failed. To be on the safe side, the block's other keepers are kept apart too.
fn Cluster.check_drop(self, block: Block, home: Home, machine: Machine, rack: Str) {
  claim succeeds == @spares_drop(block, home, machine, rack)

  layout = @operator.layout
  group = home.group else return
  if home == layout.placement.home(block) { return }

  if layout.racks.would_crowd(group.members(), machine, rack)
      or layout.racks.would_crowd(@keepers(block), machine, rack) {
    fail Refusal.old_news
  }

  if @highest_drop.get(block) is some(drop)
      and drop.version > home.version
      and drop.group is some(later)
      and layout.racks.would_crowd(later.members(), machine, rack) {
    fail Refusal.old_news
  }
}

// The home is up to date, or else the move brings together no two machines that its drop counts on.
spec fn Cluster.spares_drop(self, block: Block, home: Home, machine: Machine, rack: Str) -> Bool {
  if home.group is some(group) and home != @operator.layout.placement.home(block) {
    every other: Machine {
      if other != machine and @operator.layout.racks.is_in(other, rack) {
        not (group.has(machine) and group.has(other))
          and not (@has_kept(machine, block) and @has_kept(other, block))
          and if @highest_drop.get(block) is some(drop)
              and drop.version > home.version
              and drop.group is some(later) {
                not (later.has(machine) and later.has(other))
              }
      }
    }
  }
}

spec fn Cluster.has_no_news(self) -> Bool {
  every _, node in @nodes { node.view.heard == @operator.changes.size }
}

// With these racks, every group would still be in three, and so would every block that has been.
spec fn Cluster.suits(self, racks: Racks) -> Bool {
  (every group, _ in @operator.layout.placement.loads { racks.allows(group) })
    and every block: Block {
      if @has_three_racks_with_failed(block) { @would_have_three_racks_with_failed(block, racks) }
    }
}

// An up-to-date home is a group, and no drop has overtaken it.
proof fn move_spares_drop(
  cluster: Cluster,
  machine: Machine,
  rack: Text,
  moved: Racks,
  block: Block,
  home: Home,
) {
  claim if moved.moves(machine, rack, cluster.operator.layout.racks)
      and cluster.operator.layout.group_in_the_way(machine, rack) is none
      and cluster.can_drop_for(block, home)
      and cluster.spares_drop(block, home, machine, rack) {
    is_safe_drop(home, cluster.highest_drop.get(block), moved, cluster.known_failures)
  }

  spec racks = cluster.operator.layout.racks
  if moved.moves(machine, rack, racks)
      and cluster.operator.layout.group_in_the_way(machine, rack) is none
      and cluster.can_drop_for(block, home)
      and cluster.spares_drop(block, home, machine, rack)
      and home.group is some(group) {
    if home == cluster.operator.layout.placement.home(block) {
      prove cluster.operator.layout.placement.loads.has(group)
    }

    move_keeps_apart(racks, moved, machine, rack, group)
  }
}
