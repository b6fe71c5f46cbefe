// What the command prints about a cluster.
import unicode
import ./cluster { Cluster }
import ./script { Listing }
import ./trio { Machine, possible_trios }

// The figures that say how safe the data is at one moment.
pub data Risk {
  machines: Size,
  groups: Size,
  fatal: Size,
  temporary: Int,
  fewest_partners: Int,
  most_partners: Int,
  fragile: Int,
  lost: Int,
}

// `--watch` asks for this in every tick, so its work mustn't grow with the number of blocks.
pub fn Risk.new(cluster: Cluster) -> Risk {
  claim result.fatal == cluster.census.fatal_count()

  census = cluster.census
  groups = cluster.operator.layout.placement.loads
  partners = cluster.nodes.map((machine, _) => census.partner_count(machine))

  Risk {
    machines: cluster.nodes.size,
    groups: groups.size,
    fatal: census.fatal_count(),
    temporary: census.at_stake.count((trio, _) => not groups.has(trio)),
    fewest_partners: partners.min() else 0,
    most_partners: partners.max() else 0,
    fragile: census.fragile_count(),
    lost: census.lost_count(),
  }
}

const columns: List<Text> = [
  "  tick", "machines", "groups", "fatal", "temporary", "peak", "partners", "fragile", " lost",
  " copied",
]

pub fn heading() -> Text { columns.join("  ") + "  step" }

pub fn row(cluster: Cluster, step: Str) -> Text {
  risk = Risk(cluster)
  cells = [
    "{cluster.now}",
    "{risk.machines}",
    "{risk.groups}",
    "{risk.fatal}",
    "{risk.temporary}",
    "{cluster.peak}",
    if risk.fewest_partners == risk.most_partners {
      "{risk.most_partners}"
    } else {
      "{risk.fewest_partners}-{risk.most_partners}"
    },
    "{risk.fragile}",
    "{risk.lost}",
    "{cluster.copied}",
  ]

  var line = ""
  for index, cell in cells { line.add(cell.pad_start(columns[index].size) + "  ") }
  line + step
}

pub fn listing(cluster: Cluster, kind: Listing) -> Text {
  rows = match kind {
    :groups => group_rows(cluster)
    :machines => machine_rows(cluster)
    :racks => rack_rows(cluster)
    :trios => trio_rows(cluster)
  }

  unicode.format_table(rows, [])
}

// A block is in place when the group's members hold it, and nobody else does.
fn group_rows(cluster: Cluster) -> List<List<Text>> {
  placement = cluster.operator.layout.placement
  var in_place = Map.of(placement.loads.keys(), group => (group, 0))
  for block, home in placement.homes {
    if home.group is some(group) and cluster.census.holders[block].sorted() == group.members()[..] {
      in_place[group] += 1
    }
  }

  var rows: List<List<Text>> = [["group", "blocks", "in place", "room left"]]
  for group in placement.loads.keys().sorted() {
    load = placement.loads[group]
    rows.push(["{group}", "{load}", "{in_place[group]}", "{placement.room - load}"])
  }

  rows
}

fn machine_rows(cluster: Cluster) -> List<List<Text>> {
  var rows: List<List<Text>> = [["machine", "state", "seats", "copies", "partners"]]
  for machine in 1..=cluster.joined {
    seats = cluster.operator.layout.placement.loads.count((group, _) => group.has(machine))
    copies = cluster.nodes.get(machine)?.disk.size else 0
    rows.push([
      "{machine}",
      state_of(cluster, machine),
      "{seats}",
      "{copies}",
      "{cluster.census.partner_count(machine)}",
    ])
  }

  racks = cluster.operator.layout.racks
  if not racks.names.is_empty() {
    rows[0].push("rack")
    for machine in 1..=cluster.joined {
      rows[machine].push(if racks.of(machine) is :named(name) { name } else { "-" })
    }
  }

  rows
}

fn state_of(cluster: Cluster, machine: Machine) -> Text {
  if cluster.failed.has(machine) { return "failed" }
  if cluster.operator.layout.members.has(machine) { return "serving" }
  if cluster.nodes.has(machine) { "retiring" } else { "retired" }
}

fn rack_rows(cluster: Cluster) -> List<List<Text>> {
  var rows: List<List<Text>> = [["rack", "machines", "copies", "only here"]]
  for name in cluster.operator.layout.racks.names {
    machines = cluster.running_in(name)
    copies = machines.sum(machine => cluster.nodes[machine].disk.size)
    rows.push([name, "{machines.size}", "{copies}", "{cluster.only_in(name)}"])
  }

  rows
}

fn trio_rows(cluster: Cluster) -> List<List<Text>> {
  var rows: List<List<Text>> = [["fatal trio", "blocks", "kind"]]
  for trio in cluster.census.at_stake.keys().sorted() {
    kind = if cluster.operator.layout.placement.loads.has(trio) { "group" } else { "temporary" }
    rows.push(["{trio}", "{cluster.census.at_stake[trio]}", kind])
  }

  rows
}

// `peak` is the most fatal trios that there were at any moment of the whole run.
pub fn summary(cluster: Cluster, peak: Size) -> List<Text> {
  census = cluster.census
  possible = possible_trios(u32(cluster.nodes.size))
  var lines: List<Text> = [
    "Fatal trios: {census.fatal_count()} of {possible} possible, and {peak} at the peak.",
  ]

  if census.fatal_count() > 0 {
    expected = fatal_if_scattered(possible, census.at_stake.values().sum())
    lines.push("With the same blocks scattered at random: about {expected.to_fixed(0)}.")
  }

  fragile = census.fragile_count()
  if fragile > 0 {
    lines.push("Fragile blocks, with one or two copies: {fragile} of {census.holders.size}.")
  }

  layout = cluster.operator.layout
  if not layout.waiting.is_empty() {
    advice = if layout.lacks_racks() {
      "Join machines in another rack"
    } else {
      "Join more machines"
    }

    lines.push("Blocks waiting for a group with room: {layout.waiting.size}. {advice}.")
  }

  if census.lost_count() > 0 {
    lines.push("Blocks lost: {census.lost_count()} of {census.holders.size}.")
  }

  lines
}

// The expected number of distinct trios, if each block picked any of those possible.
fn fatal_if_scattered(possible: i128, blocks: Int) -> F64 {
  F64(possible) * (1.0 - (1.0 - 1.0 / F64(possible)).pow(F64(blocks)))
}

expect fatal_if_scattered(1, 5) == 1.0 and fatal_if_scattered(4, 2) == 1.75
