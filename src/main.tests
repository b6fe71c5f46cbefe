// These tests run the real main on a simulated machine.
import server/scenarios { CommandResult, run_command }

const tour: [u8] = embed "../examples/tour.txt"
const tour_output: [u8] = embed "../examples/tour.out"
const six_racks: [u8] = embed "../examples/racks.txt"

const quiet_network = "--loss 0 --repeats 0 --delay 1"

// Runs the command once, on a machine whose file `tour` has the tour.
fn run_tool(arguments: Str, input: [u8] = []) -> CommandResult {
  var outcome = CommandResult {}
  scenarios.run(main, autostart: false, files: [("tour", tour)], () => {
    outcome = run_command(arguments, input)
  })

  outcome
}

// A run that printed `stdout`, and then stopped at a mistake.
fn refused(stdout: Str, message: Str) -> CommandResult {
  CommandResult { exit_code: 2, stdout, stderr: "copysets: {message}\n" }
}

// A row of the table, by the names in its heading.
data Row {
  tick: Int,
  machines: Int,
  groups: Int,
  fatal: Int,
  temporary: Int,
  peak: Int,
  partners: Text,
  fragile: Int,
  lost: Int,
  copied: Int,
  step: Text,
}

// Returns none for a line that isn't a row of the table.
fn parse_row(line: Str) -> Row? {
  words = line.words().list()
  [tick, machines, groups, fatal, temporary, peak, partners, fragile, lost, copied, _, ..] =
    words else return none
  Row {
    tick: try tick.to_int(),
    machines: try machines.to_int(),
    groups: try groups.to_int(),
    fatal: try fatal.to_int(),
    temporary: try temporary.to_int(),
    peak: try peak.to_int(),
    partners,
    fragile: try fragile.to_int(),
    lost: try lost.to_int(),
    copied: try copied.to_int(),
    step: words[10..].join(" "),
  }
}

fn rows_of(stdout: Str) -> List<Row> { stdout.lines().filter_map(parse_row) }

fn row_for(step: Str, stdout: Str) -> Row? {
  copy rows_of(stdout).first_where(row => row.step == step)
}

test "the tour prints the same from a file or a pipe, until the seed changes" with scenarios {
  expected = CommandResult { stdout: tour_output.utf8_lossy() }
  expect run_tool("tour") == expected
  expect run_tool("", tour) == expected
  expect run_tool("tour --seed 2").stdout != expected.stdout
}

test "the summary tells of blocks that are fragile, lost, or have nowhere to go" with scenarios {
  result = run_tool("--seats 1 --room 5", "join 6\nwrite 10\nsettle\nfail 1 2 3 4\n")
  expect result.exit_code == 0
  expect result.stdout.lines().last_items(4).join("\n") == """
    Fatal trios: 0 of 0 possible, and 2 at the peak.
    Fragile blocks, with one or two copies: 5 of 10.
    Blocks waiting for a group with room: 5. Join more machines.
    Blocks lost: 5 of 10.
    """
}

test "the summary tells of blocks that have just one copy" with scenarios {
  expect run_tool("", "join 3\nwrite 100\n").stdout.lines().last_items(2).join("\n") == """
    Fatal trios: 0 of 1 possible, and 0 at the peak.
    Fragile blocks, with one or two copies: 100 of 100.
    """
}

test "an empty script reports an empty cluster" with scenarios {
  expect run_tool("")
    == CommandResult { stdout: "Fatal trios: 0 of 0 possible, and 0 at the peak.\n" }
}

test "a mistake anywhere in the script stops it before it starts" with scenarios {
  expect run_tool("", "join 3\n\nwrite many\n")
    == refused("", "line 3: expected one number, from 1 to 4294967295")

  expect run_tool("absent") == refused("", "\"absent\": no such file or folder")
  expect run_tool(each("--loss 101", "--seats 0", "--room 0", "--delay 0", "--rate 0")).exit_code
    == 2
}

test "a step that can't be done says why" with scenarios {
  (steps, exit_code, message) = each(
    (
      "write 101",
      2,
      "line 2: there's room for 100 more blocks; join more machines or raise --room",
    ),
    ("fail 4", 2, "line 2: there's no machine 4"),
    ("fail 1\ncut 1", 2, "line 3: machine 1 has already failed"),
    ("retire 1\nretire 1", 2, "line 3: machine 1 has already been told to retire"),
    ("cut 1\nsettle", 1, "line 3: not settled after 50 ticks; heal any cut, or raise --patience"),
  )
  result = run_tool("--patience 50", "join 3\n{steps}\n")
  expect Int(result.exit_code) == exit_code and result.stderr == "copysets: {message}\n"
}

test "the listings show a move that's stuck halfway" with scenarios {
  // Machines 4 and 5 have to move their block to the group 1 2 3, but can only reach machine 1.
  steps =
    "join 6\nwrite 2\nsettle\ncut 2 3\nfail 6\nrun 50\nshow trios\nshow groups\nshow machines\n"
  expect run_tool("--seats 1 --room 4 {quiet_network}", steps).stdout.contains("""
    run 50

    fatal trio  blocks  kind
    1 2 3       1       group
    1 4 5       1       temporary

    group  blocks  in place  room left
    1 2 3  2       1         2

    machine  state    seats  copies  partners
    1        serving  1      2       4
    2        serving  1      1       2
    3        serving  1      1       2
    4        serving  0      1       2
    5        serving  0      1       2
    6        failed   0      0       0

    Fatal trios: 2 of 10 possible, and 2 at the peak.
    """)
}

test "a machine is retiring until it has handed over its copies" with scenarios {
  steps = "join 4\nwrite 9\nsettle\nretire 1\nshow machines\nsettle\nshow machines\n"
  stdout = run_tool("", steps).stdout
  states = stdout.lines()
    .filter(line => line.starts_with("1 "))
    .filter_map(line => if line.words().list() is [_, state, ..] { copy state } else { none })
  expect states == ["retiring", "retired"]
}

test "watching adds rows, and changes no others" with scenarios {
  watched = run_tool("tour --watch").stdout
  expect watched.lines().count(line => line.ends_with("...")) > 100
  expect watched.lines().filter(line => not line.ends_with("..."))
    == tour_output.utf8_lossy().lines()
}

test "the peak starts afresh at each step, never falls within one, and ends in the summary"
    with scenarios {
  steps = "join 9\nwrite 60\nsettle\nfail 3\nsettle\nretire 1 2\nsettle\njoin 3\nsettle\n"
  seed = each(1..=20)
  stdout = run_tool("--watch --seats 1 --delay 1 --seed {seed}", steps).stdout
  var so_far = 0, highest = 0
  for row in rows_of(stdout) {
    expect row.peak >= max(so_far, row.fatal)

    // Watching shows every tick that raises it, so a step's own row has nothing to add.
    if row.step != "..." { expect row.peak == max(so_far, row.fatal) }
    so_far = if row.step == "..." { row.peak } else { row.fatal }
    highest = max(highest, row.peak)
  }

  expect highest > 3 and stdout.contains("and {highest} at the peak.")
}

test "watching shows a tick that changes only the peak" with scenarios {
  // In tick 123, the count of fatal trios rises to 31 and falls back.
  steps = """
    join 5
    rebalance
    write 10
    write 20
    join 3
    write 3
    fail 1 6
    run 24
    write 27
    run 27
    join 3
    cut 5 9 3 2
    run 5
    write 40
    write 40
    heal
    run 70
    """
  options = "--watch --room 3 --seats 1 --loss 50 --delay 1 --seed 62"
  rows = rows_of(run_tool(options, steps).stdout).filter(row => 122 <= row.tick <= 123)
  expect rows.map(row => (row.tick, row.peak)) == [(122, 30), (123, 31)]
  for row in rows {
    expect row is Row { machines: 9, groups: 45, fatal: 30, temporary: 4, .. }
    expect row is Row { partners: "8", fragile: 81, lost: 6, .. }
  }
}

test "a rebalance wins back the partners that a repair cost" with scenarios {
  steps = "join 10\nwrite 70\nsettle\nfail 1\nsettle\nrebalance\nsettle\n"
  settles = rows_of(run_tool("", steps).stdout).filter(row => row.step == "settle")
  expect settles is [_, after_repair, after_rebalance]
    and after_repair.groups < 6
    and after_rebalance is Row { machines: 9, groups: 6, fatal: 6, temporary: 0, .. }
}

test "a settle gives up after just as many ticks as it's allowed" with scenarios {
  result = run_tool("--patience 7 --loss 100", "join 3\nsettle\nrun 1\n")
  expect result.exit_code == 1 and rows_of(result.stdout).map(row => row.tick) == [0, 7]
}

test "one lost block shows in its column and in the summary" with scenarios {
  stdout = run_tool("", "join 3\nwrite 1\nsettle\nfail 1 2 3\n").stdout
  expect row_for("fail 1 2 3", stdout)?.lost == 1 and stdout.ends_with("Blocks lost: 1 of 1.\n")
}

test "a survivor takes the room of a block that's lost in the mail" with scenarios {
  // One group is left, with room for two of the three blocks. Two of them are only in the mail at
  // the failure, and one of those is never saved.
  steps = "join 5\nwrite 3\nrun 7\nfail 2 3\nsettle\nshow groups\n"
  stdout = run_tool("--room 2 {quiet_network}", steps).stdout
  expect rows_of(stdout).last_items(2).map(row => (row.fragile, row.lost)) == [(1, 2), (0, 1)]
  expect stdout.contains("1 4 5  2       2         0") and not stdout.contains("waiting")
}

test "a block that's lost to a late confirmation isn't said to be waiting" with scenarios {
  // The last confirmation is in the mail when the whole new group fails, and the last old copy
  // goes.
  steps = "join 6\nwrite 1\nsettle\nretire 1 2 3\nrun 16\nfail 4 5 6\nsettle\n"
  stdout = run_tool("--seats 1 {quiet_network}", steps).stdout
  expect rows_of(stdout).last_items(2).map(row => (row.fragile, row.lost)) == [(1, 0), (0, 1)]
  expect stdout.ends_with("at the peak.\nBlocks lost: 1 of 1.\n")
}

test "each option reaches the simulation" with scenarios {
  option = each("--seats 3", "--room 90", "--rate 3", "--loss 11", "--repeats 6", "--delay 4")
  result = run_tool("tour {option}")
  expect result.exit_code == 0 and result.stdout != tour_output.utf8_lossy()
}

test "the machines' racks are listed once a named rack has joined, even if it's empty"
    with scenarios {
  steps = "join 1\nshow machines\njoin 1 rack a\nfail 2\nshow machines\n"
  stdout = run_tool("", steps).stdout
  expect stdout.contains("partners\n1        serving  0      0       0\n")
  expect stdout.contains("""
    machine  state    seats  copies  partners  rack
    1        serving  0      0       0         -
    2        failed   0      0       0         a
    """)
}

test "six racks of ten lose nothing when the first one fails, and 840 blocks if they're unnamed"
    with scenarios {
  unnamed = "join 60\nwrite 8400\nsettle\nfail 1 2 3 4 5 6 7 8 9 10\n"
  rows = rows_of(run_tool("--room 300", six_racks).stdout)
  expect rows.last_items(2).map(row => (row.fragile, row.lost)) == [(4200, 0), (0, 0)]
  expect run_tool("--room 300", unnamed).stdout.ends_with("Blocks lost: 840 of 8400.\n")
}

test "another rack is advised just when three or more machines serve in fewer than three racks"
    with scenarios {
  (steps, waiting, lacks_racks) = each(
    ("fail 5", 4, true),
    ("retire 5", 4, true),
    ("fail 1 5", 4, true),
    ("fail 3 4 5\njoin 1 rack a", 4, true),
    ("fail 3 4", 4, true),
    ("fail 1", 2, false),
    ("fail 1 2 3", 4, false),
    ("retire 1 2 3 4 5", 4, false),
  )
  script = "join 2 rack a\njoin 2 rack b\njoin 1\nwrite 4\nsettle\n{steps}\n"
  summary = run_tool("--room 1", script).stdout
  refusal = run_tool("--room 1", "{script}write 1\n").stderr
  if lacks_racks {
    expect summary.ends_with("room: {waiting}. Join machines in another rack.\n")
    expect refusal.ends_with("room for 0 more blocks; join machines in another rack\n")
  } else {
    expect summary.ends_with("room: {waiting}. Join more machines.\n")
    expect refusal.ends_with("room for 0 more blocks; join more machines or raise --room\n")
  }
}

// Rack a has machines 1, 2, 7 and 8, and rack b has 3, 4 and 9. Then 2 fails, 4 retires, and 7 is
// left retiring.
const mixed_racks = """
  join 2 rack a
  join 2 rack b
  join 2
  join 2 rack a
  join 1 rack b
  join 2 rack c
  join 1 rack d
  write 60
  settle
  fail 2
  retire 4
  settle
  retire 7
  run 9
  """

test "a command on racks does what naming their machines in rising order does" with scenarios {
  (by_rack, by_number) = each(
    ("fail rack b a", "fail 1 3 7 8 9"),
    ("fail rack d a", "fail 1 7 8 12"),
    ("retire rack b a", "retire 1 3 8 9"),
    ("cut rack a", "cut 1 7 8"),
  )
  rest = "run 90\nshow machines\nheal\nsettle\nshow groups\n"
  expected = run_tool("--watch", "{mixed_racks}\n{by_number}\n{rest}")
  expect expected.exit_code == 0
  expect run_tool("--watch", "{mixed_racks}\n{by_rack}\n{rest}")
    == CommandResult { stdout: expected.stdout.replace(by_number, by_rack) }
}

test "a command on racks is refused at the first one that it can't act on" with scenarios {
  (steps, message) = each(
    ("fail rack a A x", "there's no rack A"),
    ("cut rack 5", "there's no rack 5"),
    ("fail 12\nretire rack x d", "there's no rack x"),
    ("fail 12\nfail rack a d x", "rack d has no running machines"),
    ("retire 12\nsettle\ncut rack d", "rack d has no running machines"),
    ("retire 12\nretire rack a d", "rack d has no serving machines"),
  )
  result = run_tool("", "{mixed_racks}\n{steps}\n")
  expect result.exit_code == 2
  expect result.stderr == "copysets: line {14 + steps.lines().size}: {message}\n"
}

test "a refused step gets no heading, with racks or without" with scenarios {
  expect run_tool("", "join 3\nshow groups\nfail 4\n").stdout.ends_with(" 100\n\n")
  expect run_tool("", "join 3 rack a\nshow trios\nfail 4\n").stdout.ends_with("kind\n\n")
  expect run_tool("", each("cut rack a\n", "cut 1\n")).stdout == ""
}

test "the heading still comes before the rows that watching adds" with scenarios {
  steps = "join 2\njoin 1 rack a\nwrite 1\nshow trios\n{each("settle", "run 99")}\n"
  expect run_tool("--watch", steps).stdout.contains("kind\n\n  tick  machines")
}

test "machines with no rack are racks of their own, and only allowed trios have room"
    with scenarios {
  steps = """
    show racks
    join 2 rack us-1a
    join 2
    write 6
    run 500
    show groups
    show machines
    show racks
    write 1
    """
  stdout = """
    rack  machines  copies  only here

      tick  machines  groups  fatal  temporary  peak  partners  fragile   lost   copied  step
         0         2       0      0          0     0         0        0      0        0  join 2 rack us-1a
         0         4       2      0          0     0         0        0      0        0  join 2
         0         4       2      0          0     0         0        6      0        0  write 6
       500         4       2      2          0     2       2-3        0      0       12  run 500

    group  blocks  in place  room left
    1 3 4  3       3         0
    2 3 4  3       3         0

    machine  state    seats  copies  partners  rack
    1        serving  1      3       2         us-1a
    2        serving  1      3       2         us-1a
    3        serving  2      6       3         -
    4        serving  2      6       3         -

    rack   machines  copies  only here
    us-1a  2         6       0


    """
  expect run_tool("--room 3", steps)
    == refused(stdout, "line 9: there's room for 0 more blocks; join more machines or raise --room")
}

test "blocks outlive two racks, and wait for a third" with scenarios {
  steps = """
    join 4 rack west
    join 4 rack east
    join 4 rack East
    write 40
    run 500
    show racks
    fail rack east west
    run 500
    show racks
    """
  stdout = """
      tick  machines  groups  fatal  temporary  peak  partners  fragile   lost   copied  step
         0         4       0      0          0     0         0        0      0        0  join 4 rack west
         0         8       0      0          0     0         0        0      0        0  join 4 rack east
         0        12       4      0          0     0         0        0      0        0  join 4 rack East
         0        12       4      0          0     0         0       40      0        0  write 40
       500        12       4      4          0     4         2        0      0       80  run 500

    rack  machines  copies  only here
    west  4         40      0
    east  4         40      0
    East  4         40      0

      tick  machines  groups  fatal  temporary  peak  partners  fragile   lost   copied  step
       500         4       0      0          0     4         0       40      0       80  fail rack east west
      1000         4       0      0          0     0         0       40      0       80  run 500

    rack  machines  copies  only here
    west  0         0       0
    east  0         0       0
    East  4         40      40

    Fatal trios: 0 of 4 possible, and 4 at the peak.
    Fragile blocks, with one or two copies: 40 of 40.
    Blocks waiting for a group with room: 40. Join machines in another rack.

    """
  expect run_tool("--seats 1", steps) == CommandResult { stdout }
}

test "a repair takes its new member from the rack that lost one" with scenarios {
  steps = """
    join 2 rack a
    join 2 rack b
    join 2 rack c
    write 8
    run 500
    fail 5
    run 500
    show racks
    """
  stdout = """
      tick  machines  groups  fatal  temporary  peak  partners  fragile   lost   copied  step
         0         2       0      0          0     0         0        0      0        0  join 2 rack a
         0         4       0      0          0     0         0        0      0        0  join 2 rack b
         0         6       2      0          0     0         0        0      0        0  join 2 rack c
         0         6       2      0          0     0         0        8      0        0  write 8
       500         6       2      2          0     2         2        0      0       16  run 500
       500         5       2      1          0     2       1-2        4      0       16  fail 5
      1000         5       2      2          0     2       2-4        0      0       20  run 500

    rack  machines  copies  only here
    a     2         8       0
    b     2         8       0
    c     1         8       0

    Fatal trios: 2 of 10 possible, and 2 at the peak.
    With the same blocks scattered at random: about 6.

    """
  expect run_tool("--seats 1 --room 4", steps) == CommandResult { stdout }
}

test "a waiting block gets a group when an emptied rack is filled again" with scenarios {
  steps = """
    join 1 rack a
    join 1 rack b
    join 1 rack c
    write 1
    run 500
    fail rack c
    join 1 rack a
    run 500
    join 1 rack c
    run 500
    show groups
    show machines
    """
  stdout = """
      tick  machines  groups  fatal  temporary  peak  partners  fragile   lost   copied  step
         0         1       0      0          0     0         0        0      0        0  join 1 rack a
         0         2       0      0          0     0         0        0      0        0  join 1 rack b
         0         3       1      0          0     0         0        0      0        0  join 1 rack c
         0         3       1      0          0     0         0        1      0        0  write 1
       500         3       1      1          0     1         2        0      0        2  run 500
       500         2       0      0          0     1         1        1      0        2  fail rack c
       500         3       0      0          0     0       0-1        1      0        2  join 1 rack a
      1000         3       0      0          0     0       0-1        1      0        2  run 500
      1000         4       2      0          0     0       0-1        1      0        2  join 1 rack c
      1500         4       2      1          0     1       0-2        0      0        3  run 500

    group  blocks  in place  room left
    1 2 5  1       1         99
    2 4 5  0       0         100

    machine  state    seats  copies  partners  rack
    1        serving  1      1       2         a
    2        serving  2      1       2         b
    3        failed   0      0       0         c
    4        serving  1      0       0         a
    5        serving  2      1       2         c

    Fatal trios: 1 of 4 possible, and 1 at the peak.
    With the same blocks scattered at random: about 1.

    """
  expect run_tool("", steps) == CommandResult { stdout }
}

test "a retiring rack keeps its copies while another is cut off" with scenarios {
  steps = """
    join 1 rack a
    join 2
    join 1 rack d
    write 4
    run 500
    cut rack d
    retire rack a
    run 500
    show racks
    heal
    run 500
    show racks
    retire rack d a
    """
  stdout = """
      tick  machines  groups  fatal  temporary  peak  partners  fragile   lost   copied  step
         0         1       0      0          0     0         0        0      0        0  join 1 rack a
         0         3       1      0          0     0         0        0      0        0  join 2
         0         4       4      0          0     0         0        0      0        0  join 1 rack d
         0         4       4      0          0     0         0        4      0        0  write 4
       500         4       4      4          0     4         3        0      0        8  run 500
       500         4       4      4          0     4         3        0      0        8  cut rack d
       500         4       1      4          3     4         3        0      0        8  retire rack a
      1000         4       1      2          1     4         3        0      0       10  run 500

    rack  machines  copies  only here
    a     1         3       0
    d     1         3       0

      tick  machines  groups  fatal  temporary  peak  partners  fragile   lost   copied  step
      1000         4       1      2          1     2         3        0      0       10  heal
      1500         3       1      1          0     2         2        0      0       11  run 500

    rack  machines  copies  only here
    a     0         0       0
    d     1         4       0


    """
  expect run_tool("--seats 3", steps) == refused(stdout, "line 13: rack a has no serving machines")
}

test "what's only in one rack is lost with it" with scenarios {
  steps = """
    join 1 rack 1
    join 1 rack 3
    join 1 rack 2
    write 6
    show racks
    fail rack 2
    fail rack 3 4
    """
  stdout = """
      tick  machines  groups  fatal  temporary  peak  partners  fragile   lost   copied  step
         0         1       0      0          0     0         0        0      0        0  join 1 rack 1
         0         2       0      0          0     0         0        0      0        0  join 1 rack 3
         0         3       1      0          0     0         0        0      0        0  join 1 rack 2
         0         3       1      0          0     0         0        6      0        0  write 6

    rack  machines  copies  only here
    1     1         0       0
    3     1         2       2
    2     1         4       4

      tick  machines  groups  fatal  temporary  peak  partners  fragile   lost   copied  step
         0         2       0      0          0     0         0        2      4        0  fail rack 2

    """
  expect run_tool("", steps) == refused(stdout, "line 7: there's no rack 4")
}

test "a write to two racks is refused" with scenarios {
  steps = "join 5 rack a\njoin 5 rack b\nwrite 1\n"
  stdout = """
      tick  machines  groups  fatal  temporary  peak  partners  fragile   lost   copied  step
         0         5       0      0          0     0         0        0      0        0  join 5 rack a
         0        10       0      0          0     0         0        0      0        0  join 5 rack b

    """
  expect run_tool("", steps)
    == refused(stdout, "line 3: there's room for 0 more blocks; join machines in another rack")
}

test "a rack that's named twice stops the script before it starts" with scenarios {
  steps = "join 3 rack a\nfail rack a a\n"
  expect run_tool("", steps)
    == refused("", "line 2: expected the names of one or more different racks")
}

test "a join evens the groups that it forms for waiting blocks, with no racks too" with scenarios {
  steps = """
    join 6
    write 20
    retire 1
    join 5
    show machines
    fail 12
    """
  stdout = """
      tick  machines  groups  fatal  temporary  peak  partners  fragile   lost   copied  step
         0         6       2      0          0     0         0        0      0        0  join 6
         0         6      20      0          0     0         0       20      0        0  write 20
         0         6      10      0          0     0         0       20      0        0  retire 1
         0        11      20      0          0     0         0       20      0        0  join 5

    machine  state     seats  copies  partners
    1        retiring  0      5       0
    2        serving   6      1       0
    3        serving   6      3       0
    4        serving   6      2       0
    5        serving   6      6       0
    6        serving   6      3       0
    7        serving   6      0       0
    8        serving   6      0       0
    9        serving   6      0       0
    10       serving   6      0       0
    11       serving   6      0       0


    """
  expect run_tool("--seats 1 --room 1", steps) == refused(stdout, "line 6: there's no machine 12")
}

test "a moved machine keeps its copies, and the rack that it left is still listed" with scenarios {
  steps = """
    join 1 rack a
    join 1 rack b
    join 1 rack c
    write 4
    run 500
    move 1 rack d
    run 500
    show machines
    show racks
    fail rack a
    """
  stdout = """
      tick  machines  groups  fatal  temporary  peak  partners  fragile   lost   copied  step
         0         1       0      0          0     0         0        0      0        0  join 1 rack a
         0         2       0      0          0     0         0        0      0        0  join 1 rack b
         0         3       1      0          0     0         0        0      0        0  join 1 rack c
         0         3       1      0          0     0         0        4      0        0  write 4
       500         3       1      1          0     1         2        0      0        8  run 500
       500         3       1      1          0     1         2        0      0        8  move 1 rack d
      1000         3       1      1          0     1         2        0      0        8  run 500

    machine  state    seats  copies  partners  rack
    1        serving  1      4       2         d
    2        serving  1      4       2         b
    3        serving  1      4       2         c

    rack  machines  copies  only here
    a     0         0       0
    b     1         4       0
    c     1         4       0
    d     1         4       0


    """
  expect run_tool("", steps) == refused(stdout, "line 10: rack a has no running machines")
}

test "a machine can move to its own rack, a new one or one that's in use" with scenarios {
  steps = """
    join 1 rack a
    join 1 rack b
    join 1 rack c
    join 1 rack a
    write 4
    run 500
    move 2 rack b
    move 4 rack d
    run 500
    move 1 rack d
    show racks
    fail rack d
    """
  stdout = """
      tick  machines  groups  fatal  temporary  peak  partners  fragile   lost   copied  step
         0         1       0      0          0     0         0        0      0        0  join 1 rack a
         0         2       0      0          0     0         0        0      0        0  join 1 rack b
         0         3       1      0          0     0         0        0      0        0  join 1 rack c
         0         4       2      0          0     0         0        0      0        0  join 1 rack a
         0         4       2      0          0     0         0        4      0        0  write 4
       500         4       2      2          0     2       2-3        0      0        8  run 500
       500         4       2      2          0     2       2-3        0      0        8  move 2 rack b
       500         4       2      2          0     2       2-3        0      0        8  move 4 rack d
      1000         4       2      2          0     2       2-3        0      0        8  run 500
      1000         4       2      2          0     2       2-3        0      0        8  move 1 rack d

    rack  machines  copies  only here
    a     0         0       0
    b     1         4       0
    c     1         4       0
    d     2         4       0

      tick  machines  groups  fatal  temporary  peak  partners  fragile   lost   copied  step
      1000         2       0      0          0     2         1        4      0        8  fail rack d

    Fatal trios: 0 of 0 possible, and 2 at the peak.
    Fragile blocks, with one or two copies: 4 of 4.
    Blocks waiting for a group with room: 4. Join more machines.

    """
  expect run_tool("", steps) == CommandResult { stdout }
}

test "a write forms the groups that a move has allowed" with scenarios {
  steps = """
    join 1 rack a
    join 1 rack b
    join 1 rack c
    join 1 rack a
    write 2
    run 500
    move 4 rack d
    write 2
    run 500
    show groups
    move 5 rack d
    """
  stdout = """
      tick  machines  groups  fatal  temporary  peak  partners  fragile   lost   copied  step
         0         1       0      0          0     0         0        0      0        0  join 1 rack a
         0         2       0      0          0     0         0        0      0        0  join 1 rack b
         0         3       1      0          0     0         0        0      0        0  join 1 rack c
         0         4       2      0          0     0         0        0      0        0  join 1 rack a
         0         4       2      0          0     0         0        2      0        0  write 2
       500         4       2      2          0     2       2-3        0      0        4  run 500
       500         4       2      2          0     2       2-3        0      0        4  move 4 rack d
       500         4       4      2          0     2       2-3        2      0        4  write 2
      1000         4       4      4          0     4         3        0      0        8  run 500

    group  blocks  in place  room left
    1 2 3  1       1         0
    1 2 4  1       1         0
    1 3 4  1       1         0
    2 3 4  1       1         0


    """
  expect run_tool("--room 1", steps) == refused(stdout, "line 11: there's no machine 5")
}

test "waiting blocks are repaired as soon as a move makes room" with scenarios {
  steps = """
    join 1 rack a
    join 1 rack b
    join 1 rack c
    write 2
    run 500
    fail rack c
    join 1 rack a
    run 500
    move 4 rack c
    run 500
    show groups
    """
  stdout = """
      tick  machines  groups  fatal  temporary  peak  partners  fragile   lost   copied  step
         0         1       0      0          0     0         0        0      0        0  join 1 rack a
         0         2       0      0          0     0         0        0      0        0  join 1 rack b
         0         3       1      0          0     0         0        0      0        0  join 1 rack c
         0         3       1      0          0     0         0        2      0        0  write 2
       500         3       1      1          0     1         2        0      0        4  run 500
       500         2       0      0          0     1         1        2      0        4  fail rack c
       500         3       0      0          0     0       0-1        2      0        4  join 1 rack a
      1000         3       0      0          0     0       0-1        2      0        4  run 500
      1000         3       1      0          0     0       0-1        2      0        4  move 4 rack c
      1500         3       1      1          0     1         2        0      0        6  run 500

    group  blocks  in place  room left
    1 2 4  2       2         98

    Fatal trios: 1 of 1 possible, and 1 at the peak.
    With the same blocks scattered at random: about 1.

    """
  expect run_tool("", steps) == CommandResult { stdout }
}

test "a machine with no rack can be given one, and stays on its side of a cut" with scenarios {
  steps = """
    join 3
    write 6
    cut 2
    move 2 rack x
    run 500
    show machines
    show racks
    heal
    run 500
    """
  stdout = """
      tick  machines  groups  fatal  temporary  peak  partners  fragile   lost   copied  step
         0         3       1      0          0     0         0        0      0        0  join 3
         0         3       1      0          0     0         0        6      0        0  write 6
         0         3       1      0          0     0         0        6      0        0  cut 2
         0         3       1      0          0     0         0        6      0        0  move 2 rack x
       500         3       1      0          0     0       0-1        6      0        4  run 500

    machine  state    seats  copies  partners  rack
    1        serving  1      4       1         -
    2        serving  1      2       0         x
    3        serving  1      4       1         -

    rack  machines  copies  only here
    x     1         2       2

      tick  machines  groups  fatal  temporary  peak  partners  fragile   lost   copied  step
       500         3       1      0          0     0       0-1        6      0        4  heal
      1000         3       1      1          0     1         2        0      0       12  run 500

    Fatal trios: 1 of 1 possible, and 1 at the peak.
    With the same blocks scattered at random: about 1.

    """
  expect run_tool("", steps) == CommandResult { stdout }
}

test "a move leaves new groups to a rebalance, and a retiring machine can't move" with scenarios {
  steps = """
    join 1 rack a
    join 1 rack b
    join 1 rack c
    join 1 rack a
    move 4 rack d
    rebalance
    retire rack d
    move 4 rack e
    """
  stdout = """
      tick  machines  groups  fatal  temporary  peak  partners  fragile   lost   copied  step
         0         1       0      0          0     0         0        0      0        0  join 1 rack a
         0         2       0      0          0     0         0        0      0        0  join 1 rack b
         0         3       1      0          0     0         0        0      0        0  join 1 rack c
         0         4       2      0          0     0         0        0      0        0  join 1 rack a
         0         4       2      0          0     0         0        0      0        0  move 4 rack d
         0         4       4      0          0     0         0        0      0        0  rebalance
         0         4       1      0          0     0         0        0      0        0  retire rack d

    """
  expect run_tool("--seats 3", steps)
    == refused(stdout, "line 8: machine 4 has already been told to retire")
}

test "a malformed move stops the script before it starts" with scenarios {
  expect run_tool("", "join 3\nmove 1 2 rack a\n") == refused(
    "",
    "line 2: expected the number of one machine, the word rack, and the name of one rack",
  )
}

test "the help and the list of commands have move" with scenarios {
  expect run_tool("--help").stdout.contains("move M rack NAME")
  expect run_tool("", "carry 1\n").stderr.contains("retire, move, rebalance")
}

test "moving one of sixty machines to a seventh rack makes no copies" with scenarios {
  steps = six_racks.utf8_lossy().replace("fail rack a", "move 1 rack g")
  rows = rows_of(run_tool("--room 300", steps).stdout)
  expect rows.last_items(3).map(row => "{row.copied} {row.step}")
    == ["16800 settle", "16800 move 1 rack g", "16800 settle"]
}

test "a move that can't be made says why, and prints no row" with scenarios {
  (steps, message) = each(
    ("fail 1\nmove 1 rack a", "machine 1 has already failed"),
    ("retire 1\nmove 1 rack a", "machine 1 has already been told to retire"),
    ("run 1\nmove 1 rack c", "group 1 2 3 would have two machines in rack c"),
    (
      "retire 3\nmove 1 rack c",
      "a block that machines 1 2 3 hold or failed with would be in only two racks",
    ),
  )
  script = "join 1 rack a\njoin 1 rack b\njoin 1 rack c\nwrite 1\nsettle\n{steps}\n"
  result = run_tool("", script)
  expect result.exit_code == 2 and result.stderr == "copysets: line 7: {message}\n"
  expect rows_of(result.stdout).size == 6
}

test "a move that old news makes unsafe can be made after a heal and a settle" with scenarios {
  steps = """
    join 1 rack a
    join 1 rack b
    join 1 rack c
    write 1
    settle
    retire 3
    join 1 rack d
    run 6
    cut 1 2 3 4
    retire 2
    """
  expect run_tool(quiet_network, "{steps}\nmove 4 rack b\n").stderr
    == "copysets: line 11: a machine acting on old news could leave a block in two racks; "
      + "heal any cut, and settle first\n"
  expect run_tool(quiet_network, "{steps}\nheal\njoin 1\nsettle\nmove 4 rack b\n").exit_code == 0
}

test "fragile blocks are counted out of all that were written, after the line on scattering"
    with scenarios {
  steps = """
    join 3
    write 4
    run 500
    write 3
    """
  stdout = """
      tick  machines  groups  fatal  temporary  peak  partners  fragile   lost   copied  step
         0         3       1      0          0     0         0        0      0        0  join 3
         0         3       1      0          0     0         0        4      0        0  write 4
       500         3       1      1          0     1         2        0      0        8  run 500
       500         3       1      1          0     1         2        3      0        8  write 3

    Fatal trios: 1 of 1 possible, and 1 at the peak.
    With the same blocks scattered at random: about 1.
    Fragile blocks, with one or two copies: 3 of 7.

    """
  expect run_tool("", steps) == CommandResult { stdout }
}

test "a rack that was cut off before a write takes none of it when it fails" with scenarios {
  steps = """
    join 1 rack a
    join 1 rack b
    join 1 rack c
    cut rack a
    write 100
    run 10000
    fail rack a
    """
  expect row_for("fail rack a", run_tool("", steps).stdout)
    is some(Row { fragile: 100, lost: 0, .. })
}

test "a block that would start on a cut-off machine starts on its group's lowest other one"
    with scenarios {
  steps = """
    join 1 rack a
    join 1 rack b
    join 1 rack c
    cut rack c
    write 6
    show racks
    run 500
    fail rack c
    """
  stdout = """
      tick  machines  groups  fatal  temporary  peak  partners  fragile   lost   copied  step
         0         1       0      0          0     0         0        0      0        0  join 1 rack a
         0         2       0      0          0     0         0        0      0        0  join 1 rack b
         0         3       1      0          0     0         0        0      0        0  join 1 rack c
         0         3       1      0          0     0         0        0      0        0  cut rack c
         0         3       1      0          0     0         0        6      0        0  write 6

    rack  machines  copies  only here
    a     1         4       4
    b     1         2       2
    c     1         0       0

      tick  machines  groups  fatal  temporary  peak  partners  fragile   lost   copied  step
       500         3       1      0          0     0       0-1        6      0        6  run 500
       500         2       0      0          0     0         1        6      0        6  fail rack c

    Fatal trios: 0 of 0 possible, and 0 at the peak.
    Fragile blocks, with one or two copies: 6 of 6.
    Blocks waiting for a group with room: 6. Join more machines.

    """
  expect run_tool("", steps) == CommandResult { stdout }
}

test "a block whose whole group is cut off starts where it would have" with scenarios {
  steps = """
    join 3
    cut 1 2 3
    write 6
    fail 3
    """
  stdout = """
      tick  machines  groups  fatal  temporary  peak  partners  fragile   lost   copied  step
         0         3       1      0          0     0         0        0      0        0  join 3
         0         3       1      0          0     0         0        0      0        0  cut 1 2 3
         0         3       1      0          0     0         0        6      0        0  write 6
         0         2       0      0          0     0         0        2      4        0  fail 3

    Fatal trios: 0 of 0 possible, and 0 at the peak.
    Fragile blocks, with one or two copies: 2 of 6.
    Blocks waiting for a group with room: 2. Join more machines.
    Blocks lost: 4 of 6.

    """
  expect run_tool("", steps) == CommandResult { stdout }
}

// Machine 3 fails, and its blocks are repaired on machine 4.
const repaired = """
  join 1 rack a
  join 1 rack b
  join 1 rack x
  write 4
  run 500
  fail 3
  join 1 rack c
  run 500
  """

const repaired_rows = """
    tick  machines  groups  fatal  temporary  peak  partners  fragile   lost   copied  step
       0         1       0      0          0     0         0        0      0        0  join 1 rack a
       0         2       0      0          0     0         0        0      0        0  join 1 rack b
       0         3       1      0          0     0         0        0      0        0  join 1 rack x
       0         3       1      0          0     0         0        4      0        0  write 4
     500         3       1      1          0     1         2        0      0        8  run 500
     500         2       0      0          0     1         1        4      0        8  fail 3
     500         3       1      0          0     0       0-1        4      0        8  join 1 rack c
    1000         3       1      1          0     1         2        0      0       12  run 500
  """

test "a failure that has been repaired lets no unsafe move through" with scenarios {
  retired = "  1000         3       0      1          1     1         2        0      0       12  retire 4\n"
  joined = "  1000         4       1      1          1     1       0-2        0      0       12  join 1 rack d\n"
  failed =
    "  1000         2       0      0          0     1         1        4      0       12  fail 4\n"
  (steps, rows) = each(
    ("retire 4\nmove 1 rack b", retired),
    ("retire 4\njoin 1 rack d\nmove 1 rack c", retired + joined),
    ("fail 4\nmove 1 rack c", failed),
  )
  reason = "a block that machines 1 2 4 hold or failed with would be in only two racks"
  expect run_tool("", "{repaired}\n{steps}\n")
    == refused("{repaired_rows}\n{rows}", "line {8 + steps.lines().size}: {reason}")
}

test "a machine can move into the rack of a failure that has been repaired" with scenarios {
  rows = """
      1000         3       0      1          1     1         2        0      0       12  retire 4
      1000         3       0      1          1     1         2        0      0       12  move 1 rack x
      1000         1       0      0          0     1         0        4      0       12  fail rack x b

    Fatal trios: 0 of 0 possible, and 1 at the peak.
    Fragile blocks, with one or two copies: 4 of 4.
    Blocks waiting for a group with room: 4. Join more machines.

    """
  expect run_tool("", "{repaired}\nretire 4\nmove 1 rack x\nfail rack x b\n")
    == CommandResult { stdout: "{repaired_rows}\n{rows}" }
}

test "a repair in a settle counts just as one in a run does" with scenarios {
  steps = repaired.replace("write 4", "write 100").replace("run 500", "settle")
  result = run_tool("", "{steps}\nretire 4\nmove 1 rack b\nfail rack b c\n")
  expect result.exit_code == 2 and result.stderr.starts_with("copysets: line 10: a block that")
}

test "a rack that has been repaired lets no unsafe move through, with no block waiting"
    with scenarios {
  steps = six_racks.utf8_lossy() + "retire 46\nmove 58 rack e\nfail rack e b\nsettle\n"
  result = run_tool("--room 300", steps)
  expect result.exit_code == 2 and rows_of(result.stdout).last()?.step == "retire 46"
  expect result.stderr.ends_with(
    "machines 11 46 58 hold or failed with would be in only two racks\n"
  )
}
