// The simulation: the nodes, the network between them, the operator who announces changes, and a
// census of what's on their disks. This file has that state and the claims that always hold of it.
// What changes it is in the parts:
//
// - commands and moving: what the operator can do, and when that's refused.
// - clock and mail: what happens in a tick, and when a packet arrives.
// - drops and failed_copies: the two records by which a move is judged.
// - safety: why no drop costs a block its three copies, or its three racks.
part cluster/commands, cluster/moving, cluster/clock, cluster/mail
part cluster/drops, cluster/failed_copies, cluster/safety

import random
import ./census { Census, erasing_loses }
import ./layout { Change, Policy, is_excerpt, replay, replay_raises_versions }
import ./network { Faults, Network, Packet }
import ./node { Letter, Node, Pace, Positive, Receipt, Replica }
import ./operator { Operator, is_lost }
import ./placement { Home }
import ./racks { Racks, move_keeps_apart }
import ./trio { Block, Machine, Trio }
import ./view { View }

pub data Settings { policy: Policy, faults: Faults, rate: Positive, seed: u64 }

pub type Cluster {
  settings: Settings,
  pub readonly now: Int = 0,
  network: Network,
  // The machines that are running.
  pub readonly nodes: Map<Machine, Node> = Map(),
  // How many machines have ever joined, which is also the last one's number.
  pub readonly joined: Int = 0,
  pub readonly failed: Set<Machine> = Set(),
  pub readonly operator: Operator,
  pub readonly census: Census = Census(),
  // The most fatal trios there have been at any moment since `reset_peak`.
  pub readonly peak: Size = 0,
  // How many copies nodes have saved from each other.
  pub readonly copied: Int = 0,
  // For each block that has yet to be restored, the machines that failed with a copy of it.
  failed_copies: Map<Block, List<Machine>> = Map(),
  // For each block that has been dropped, the home with the highest version that allowed a drop.
  highest_drop: Map<Block, Home> = Map(),
  // The failures that every node had heard of when some `run` or `settle` ended.
  known_failures: ProofOnly<SpecSet<Machine>> = proof_only(SpecSet<Machine>()),
  // What each failed machine held when it failed.
  last_disks: ProofOnly<SpecMap<Machine, Map<Block, Replica>>> =
    proof_only(SpecMap<Machine, Map<Block, Replica>>()),
}
  claim @census_matches_disks()
  claim every machine, node in @nodes { 1 <= machine <= @joined and node.id == machine }
  claim every machine in @failed { machine <= @joined and not @nodes.has(machine) }
  // No drop takes a block below three copies, or three racks. cluster/safety.stet says why.
  claim every method { @is_safe_since(old self) }
  claim every method { @keeps_three_racks_since(old self) }
  claim every method { @records_drops_since(old self) }
  claim every method except [destroy, destroy_racks] {
    identical(@failed, old @failed) and identical(@last_disks, old @last_disks)
  }
  claim every machine: Machine, block: Block {
    if @counts_failed_copy(machine, block) { @failed_with(machine, block) }
  }
  // A failure that everyone knows of never counts again for a block that's been restored.
  claim every method { @leaves_failures_behind(old self) }
  claim every machine: Machine { not @known_failures.has(machine) or @failed.has(machine) }
  claim @can_trust_mail()
  claim @can_trust_receipts()
  claim @backs_every_drop()
  claim every block: Block {
    if @highest_drop.get(block) is some(home) {
      home.version <= @operator.layout.placement.home(block).version
    }
  }
  claim @nodes_drop_safely()
  claim @mail_drops_safely()
  claim every packet: Packet {
    if @network.carries(packet) and packet is :poll(machine, _) | :news(machine, _, _) {
      machine <= @joined
    }
  }
  claim every machine: Machine {
    if @last_disks.has(machine) {
      @failed.has(machine) and machine <= @joined and not @nodes.has(machine)
    }
  }
  // The layout has every block that was written, and seats only machines that are running.
  claim @operator.layout.placement.homes.size == @census.holders.size
  claim every machine in @operator.layout.members { @nodes.has(machine) }
  // A machine gets its rack when it joins, and only a move changes it.
  claim every machine: Machine {
    @operator.layout.racks.by_machine.has(machine) == (1 <= machine <= @joined)
  }
  claim @joined >= 0
  claim every method except [move] { @operator.layout.racks.follows(old @operator.layout.racks) }
  // A machine that has left is never seated again.
  claim every method {
    @joined >= old @joined and every machine in @operator.layout.members {
      (old @operator).layout.members.has(machine) or machine > old @joined
    }
  }
  // Each node has the layout that the operator had after as many changes as the node has heard.
  claim @operator.policy == @settings.policy
  claim @has_views_from(@operator.changes)
  claim every packet: Packet {
    if @network.carries(packet) and packet is :news(_, first, changes) {
      is_excerpt(first, changes, @operator.changes)
    }
  }
  // No node gives up on a block that it holds.
  claim every _, node in @nodes { node.tends_every_block() }
  // A block is written off only when it's lost for good.
  claim every block in @operator.written_off { is_lost(block, @census, @network) }
  claim every pub method {
    if (old self).keeps_room_for_survivors() { @keeps_room_for_survivors() }
  }
  // The peak is never too low, and falls only when it's reset. It rises only to the count after one
  // command or one packet. A tick is many packets.
  claim @peak >= @census.at_stake.size
  claim every method except [reset_peak] { @peak >= old @peak }
  claim every method except [reset_peak, tick] { @peak == max(old @peak, @census.at_stake.size) }

// The census is exactly what's on the disks of the machines that are running.
spec fn Cluster.census_matches_disks(self) -> Bool {
  every machine: Machine, block: Block {
    @census.holds(machine, block) == (@nodes.get(machine) is some(node) and node.disk.has(block))
  }
}

spec fn Cluster.has_views_from(self, history: [Change]) -> Bool {
  every _, node in @nodes { node.view.is_from(@settings.policy, history) }
}

// No block that's lost for good takes up room in a group, or waits for it.
pub spec fn Cluster.keeps_room_for_survivors(self) -> Bool {
  every block: Block {
    if is_lost(block, @census, @network) {
      @operator.layout.placement.home(block).group is none
        and not @operator.layout.is_waiting(block)
    }
  }
}

pub fn Cluster.new(settings: Settings) -> Cluster {
  Cluster {
    settings,
    network: Network(settings.faults, settings.seed),
    operator: Operator(settings.policy),
  }
}

// The rack's machines that are serving or retiring.
pub fn Cluster.running_in(self, name: Str) -> List<Machine> {
  @nodes.keys().filter(machine => @operator.layout.racks.is_in(machine, name))
}

// How many blocks have a copy in this rack, and on no disk outside it.
pub fn Cluster.only_in(self, name: Str) -> Int { @census.count_only_on(@running_in(name)) }

pub fn Cluster.reset_peak(edit self) {
  claim @peak == @census.at_stake.size

  @peak = @census.fatal_count()
}
