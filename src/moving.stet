part of cluster

// Moving a machine to another rack. No copy changes hands, so nothing can mend a move that puts two
// copies of a block too close together. Such a move is refused.

pub fn Cluster.move(edit self, machine: Machine, rack: Text) {
  // A move touches no disk, and a refused one changes nothing.
  claim identical(self, Cluster { ..old self, operator: @operator })
  claim if fails or (old @operator).layout.racks.is_in(machine, rack) { identical(self, old self) }
  claim if succeeds {
    (old @operator).layout.members.has(machine)
      and @operator.layout.racks.moves(machine, rack, (old @operator).layout.racks)
  }

  @check_serving([machine])
  if @operator.layout.racks.is_in(machine, rack) { return }
  if @operator.layout.group_in_the_way(machine, rack) is some(group) {
    fail Refusal.crowds_group(group, rack)
  }

  @operator.announce(:move(machine, rack), @census, @network)
}
