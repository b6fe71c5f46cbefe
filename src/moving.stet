part of cluster

// Moving a machine to another rack. No copy changes hands, so nothing can mend a move that puts two
// copies of a block too close together. Such a move is refused.

pub fn Cluster.move(edit self, machine: Machine, rack: Text) {
  // A move touches no disk, and a refused one changes nothing.
  claim identical(self, Cluster { ..old self, operator: @operator })
  claim if fails or (old @operator).layout.racks.is_in(machine, rack) { identical(self, old self) }
  claim if succeeds {
    (old @operator).layout.members.has(machine)
      and @operator.layout.racks.moves(machine, rack, (old @operator).layout.racks)
  }

  @check_serving([machine])
  if @operator.layout.racks.is_in(machine, rack) { return }
  if @operator.layout.group_in_the_way(machine, rack) is some(group) {
    fail Refusal.crowds_group(group, rack)
  }

  var moved = copy @operator.layout.racks
  moved.move(machine, rack)
  @check_copies(machine, moved)
  @operator.announce(:move(machine, rack), @census, @network)
}

// The groups don't say where every copy is, since a block may be waiting or on its way to another.
fn Cluster.check_copies(self, machine: Machine, moved: Racks) {
  for block, _ in @nodes[machine].disk {
    keepers = @keepers(block)
    if @operator.layout.racks.span_three(keepers) and not moved.span_three(keepers) {
      fail Refusal.crowds_block(keepers.sorted())
    }
  }
}

// The machines that have a copy, or had one when they failed.
fn Cluster.keepers(self, block: Block) -> List<Machine> {
  claim every machine: Machine { result.has(machine) == @has_kept(machine, block) }

  @census.holders[block] + @last_disks.keys().filter(machine => @last_disks[machine].has(block))
}
