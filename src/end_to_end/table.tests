// The table of steps, with its heading and its peak, and the listings between its rows.
import server/scenarios { CommandResult }
import ../main { Row, quiet_network, rows_of, run_tool, tour_output }

test "watching adds rows, and changes no others" with scenarios {
  watched = run_tool("tour --watch").stdout
  expect watched.lines().count(line => line.ends_with("...")) > 100
  expect watched.lines().filter(line => not line.ends_with("..."))
    == tour_output.utf8_lossy().lines()
}

test "watching shows a tick that changes only the peak" with scenarios {
  // In tick 123, the count of fatal trios rises to 31 and falls back.
  steps = """
    join 5
    rebalance
    write 10
    write 20
    join 3
    write 3
    fail 1 6
    run 24
    write 27
    run 27
    join 3
    cut 5 9 3 2
    run 5
    write 40
    write 40
    heal
    run 70
    """
  options = "--watch --room 3 --seats 1 --loss 50 --delay 1 --seed 62"
  rows = rows_of(run_tool(options, steps).stdout).filter(row => 122 <= row.tick <= 123)
  expect rows.map(row => (row.tick, row.peak)) == [(122, 30), (123, 31)]
  for row in rows {
    expect row is Row { machines: 9, groups: 45, fatal: 30, temporary: 4, .. }
    expect row is Row { partners: "8", fragile: 81, lost: 6, .. }
  }
}

test "the peak starts afresh at each step, never falls within one, and ends in the summary"
    with scenarios {
  steps = "join 9\nwrite 60\nsettle\nfail 3\nsettle\nretire 1 2\nsettle\njoin 3\nsettle\n"
  seed = each(1..=20)
  stdout = run_tool("--watch --seats 1 --delay 1 --seed {seed}", steps).stdout
  var so_far = 0, highest = 0
  for row in rows_of(stdout) {
    expect row.peak >= max(so_far, row.fatal)

    // Watching shows every tick that raises it, so a step's own row has nothing to add.
    if row.step != "..." { expect row.peak == max(so_far, row.fatal) }
    so_far = if row.step == "..." { row.peak } else { row.fatal }
    highest = max(highest, row.peak)
  }

  expect highest > 3 and stdout.contains("and {highest} at the peak.")
}

test "the heading comes before the rows that watching adds" with scenarios {
  steps = "join 2\njoin 1 rack a\nwrite 1\nshow trios\n{each("settle", "run 99")}\n"
  expect run_tool("--watch", steps).stdout.contains("kind\n\n  tick  machines")
}

test "the listings show a move that's stuck halfway" with scenarios {
  // Machines 4 and 5 have to move their block to the group 1 2 3, but can only reach machine 1.
  steps =
    "join 6\nwrite 2\nsettle\ncut 2 3\nfail 6\nrun 50\nshow trios\nshow groups\nshow machines\n"
  expect run_tool("--seats 1 --room 4 {quiet_network}", steps).stdout.contains("""
    run 50

    fatal trio  blocks  kind
    1 2 3       1       group
    1 4 5       1       temporary

    group  blocks  in place  room left
    1 2 3  2       1         2

    machine  state    seats  copies  partners
    1        serving  1      2       4
    2        serving  1      1       2
    3        serving  1      1       2
    4        serving  0      1       2
    5        serving  0      1       2
    6        failed   0      0       0

    Fatal trios: 2 of 10 possible, and 2 at the peak.
    """)
}

test "a machine is retiring until it has handed over its copies" with scenarios {
  steps = "join 4\nwrite 9\nsettle\nretire 1\nshow machines\nsettle\nshow machines\n"
  stdout = run_tool("", steps).stdout
  states = stdout.lines()
    .filter(line => line.starts_with("1 "))
    .filter_map(line => if line.words().list() is [_, state, ..] { copy state } else { none })
  expect states == ["retiring", "retired"]
}

test "the machines' racks are listed once a named rack has joined, even if it's empty"
    with scenarios {
  steps = "join 1\nshow machines\njoin 1 rack a\nfail 2\nshow machines\n"
  stdout = run_tool("", steps).stdout
  expect stdout.contains("partners\n1        serving  0      0       0\n")
  expect stdout.contains("""
    machine  state    seats  copies  partners  rack
    1        serving  0      0       0         -
    2        failed   0      0       0         a
    """)
}

test "watching adds a row as each copy arrives, under the heading that follows a listing"
    with scenarios {
  steps = """
    join 3
    write 1
    show trios
    run 20
    """
  stdout = """
      tick  machines  groups  fatal  temporary  peak  partners  fragile   lost   copied  step
         0         3       1      0          0     0         0        0      0        0  join 3
         0         3       1      0          0     0         0        1      0        0  write 1

    fatal trio  blocks  kind

      tick  machines  groups  fatal  temporary  peak  partners  fragile   lost   copied  step
         8         3       1      0          0     0       0-1        1      0        1  ...
        12         3       1      1          0     1         2        0      0        2  ...
        20         3       1      1          0     1         2        0      0        2  run 20

    Fatal trios: 1 of 1 possible, and 1 at the peak.
    With the same blocks scattered at random: about 1.

    """
  expect run_tool("--watch {quiet_network}", steps) == CommandResult { stdout }
}
