// What the command prints about a cluster.
import ./cluster { Cluster }
import ./trio { possible_trios }

// The figures that say how safe the data is at one moment.
pub data Risk {
  machines: Size,
  groups: Size,
  fatal: Size,
  temporary: Int,
  fewest_partners: Int,
  most_partners: Int,
  fragile: Int,
  lost: Int,
}

pub fn Risk.new(cluster: Cluster) -> Risk {
  claim result.fatal == cluster.census.fatal_count()

  census = cluster.census
  groups = cluster.layout.placement.loads
  counts = census.partner_counts()
  partners = cluster.nodes.map((machine, _) => counts.get(machine) else 0)

  Risk {
    machines: cluster.nodes.size,
    groups: groups.size,
    fatal: census.fatal_count(),
    temporary: census.at_stake.count((trio, _) => not groups.has(trio)),
    fewest_partners: partners.min() else 0,
    most_partners: partners.max() else 0,
    fragile: census.fragile_count(),
    lost: census.lost_count(),
  }
}

const columns: List<Text> = [
  "  tick", "machines", "groups", "fatal", "temporary", "peak", "partners", "fragile", " lost",
  " copied",
]

pub fn heading() -> Text { columns.join("  ") + "  step" }

pub fn row(cluster: Cluster, step: Str) -> Text {
  risk = Risk(cluster)
  cells = [
    "{cluster.now}",
    "{risk.machines}",
    "{risk.groups}",
    "{risk.fatal}",
    "{risk.temporary}",
    "{cluster.peak}",
    if risk.fewest_partners == risk.most_partners {
      "{risk.most_partners}"
    } else {
      "{risk.fewest_partners}-{risk.most_partners}"
    },
    "{risk.fragile}",
    "{risk.lost}",
    "{cluster.copied}",
  ]

  var line = ""
  for index, cell in cells { line.add(cell.pad_start(columns[index].size) + "  ") }
  line + step
}

// `peak` is the most fatal trios that there were at any moment of the whole run.
pub fn summary(cluster: Cluster, peak: Size) -> List<Text> {
  census = cluster.census
  possible = possible_trios(u32(cluster.nodes.size))
  var lines: List<Text> = [
    "Fatal trios: {census.fatal_count()} of {possible} possible, and {peak} at the peak.",
  ]

  if census.fatal_count() > 0 {
    expected = fatal_if_scattered(possible, census.at_stake.values().sum())
    lines.push("With the same blocks scattered at random: about {expected.to_fixed(0)}.")
  }

  if not cluster.layout.waiting.is_empty() {
    lines.push(
      "Blocks waiting for a group with room: {cluster.layout.waiting.size}. Join more machines."
    )
  }

  if census.lost_count() > 0 {
    lines.push("Blocks lost: {census.lost_count()} of {census.holders.size}.")
  }

  lines
}

// The expected number of distinct trios, if each block picked any of those possible.
fn fatal_if_scattered(possible: i128, blocks: Int) -> F64 {
  F64(possible) * (1.0 - (1.0 - 1.0 / F64(possible)).pow(F64(blocks)))
}

expect fatal_if_scattered(1, 5) == 1.0 and fatal_if_scattered(4, 2) == 1.75
