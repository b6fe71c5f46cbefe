// These tests run the real main on a simulated machine.
import server/scenarios { CommandResult, run_command }

const tour: [u8] = embed "../examples/tour.txt"
const tour_output: [u8] = embed "../examples/tour.out"
const six_racks: [u8] = embed "../examples/racks.txt"

fn with_tool(scene: fn()) {
  scenarios.run(main, autostart: false, files: [("tour", tour)], scene)
}

test "the tour prints the same from a file or a pipe, until the seed changes" with scenarios {
  with_tool(() => {
    expected = CommandResult { stdout: tour_output.utf8_lossy() }
    expect run_command("tour") == expected
    expect run_command("", input: tour) == expected
    expect run_command("tour --seed 2").stdout != expected.stdout
  })
}

test "the summary tells of blocks that are fragile, lost, or have nowhere to go" with scenarios {
  with_tool(() => {
    result = run_command("--seats 1 --room 5", input: "join 6\nwrite 10\nsettle\nfail 1 2 3 4\n")
    expect result.exit_code == 0
    expect result.stdout.lines().last_items(4).join("\n") == """
      Fatal trios: 0 of 0 possible, and 2 at the peak.
      Fragile blocks, with one or two copies: 5 of 10.
      Blocks waiting for a group with room: 5. Join more machines.
      Blocks lost: 5 of 10.
      """
  })
}

test "the summary tells of blocks that have just one copy" with scenarios {
  with_tool(() => {
    expect run_command("", input: "join 3\nwrite 100\n").stdout.lines().last_items(2).join("\n")
      == """
        Fatal trios: 0 of 1 possible, and 0 at the peak.
        Fragile blocks, with one or two copies: 100 of 100.
        """
  })
}

test "an empty script reports an empty cluster" with scenarios {
  with_tool(() => {
    expect run_command("")
      == CommandResult { stdout: "Fatal trios: 0 of 0 possible, and 0 at the peak.\n" }
  })
}

test "a mistake anywhere in the script stops it before it starts" with scenarios {
  with_tool(() => {
    expect run_command("", input: "join 3\n\nwrite many\n") == CommandResult {
      exit_code: 2,
      stderr: "copysets: line 3: expected one number, from 1 to 4294967295\n",
    }

    expect run_command("absent")
      == CommandResult { exit_code: 2, stderr: "copysets: \"absent\": no such file or folder\n" }
    expect run_command(
      each("--loss 101", "--seats 0", "--room 0", "--delay 0", "--rate 0")
    ).exit_code == 2
  })
}

test "a step that can't be done says why" with scenarios {
  (steps, exit_code, message) = each(
    (
      "write 101",
      2,
      "line 2: there's room for 100 more blocks; join more machines or raise --room",
    ),
    ("fail 4", 2, "line 2: there's no machine 4"),
    ("fail 1\ncut 1", 2, "line 3: machine 1 has already failed"),
    ("retire 1\nretire 1", 2, "line 3: machine 1 has already been told to retire"),
    ("cut 1\nsettle", 1, "line 3: not settled after 50 ticks; heal any cut, or raise --patience"),
  )
  with_tool(() => {
    result = run_command("--patience 50", input: "join 3\n{steps}\n")
    expect Int(result.exit_code) == exit_code and result.stderr == "copysets: {message}\n"
  })
}

const quiet_network = "--loss 0 --repeats 0 --delay 1"

test "the listings show a move that's stuck halfway" with scenarios {
  // Machines 4 and 5 have to move their block to the group 1 2 3, but can only reach machine 1.
  steps =
    "join 6\nwrite 2\nsettle\ncut 2 3\nfail 6\nrun 50\nshow trios\nshow groups\nshow machines\n"
  with_tool(() => {
    expect run_command("--seats 1 --room 4 {quiet_network}", input: steps).stdout.contains("""
      run 50

      fatal trio  blocks  kind
      1 2 3       1       group
      1 4 5       1       temporary

      group  blocks  in place  room left
      1 2 3  2       1         2

      machine  state    seats  copies  partners
      1        serving  1      2       4
      2        serving  1      1       2
      3        serving  1      1       2
      4        serving  0      1       2
      5        serving  0      1       2
      6        failed   0      0       0

      Fatal trios: 2 of 10 possible, and 2 at the peak.
      """)
  })
}

test "a machine is retiring until it has handed over its copies" with scenarios {
  with_tool(() => {
    steps = "join 4\nwrite 9\nsettle\nretire 1\nshow machines\nsettle\nshow machines\n"
    lines = run_command("", input: steps).stdout
      .lines()
      .filter(line => line.starts_with("1 "))
      .map(line => copy line)
    expect lines.map(line => line.words().list()[1]) == ["retiring", "retired"]
  })
}

test "watching adds rows, and changes no others" with scenarios {
  with_tool(() => {
    watched = run_command("tour --watch").stdout
    expect watched.lines().count(line => line.ends_with("...")) > 100
    expect watched.lines().filter(line => not line.ends_with("..."))
      == tour_output.utf8_lossy().lines()
  })
}

// The words of each row of figures. A row's step begins at index 10.
fn rows_of(stdout: Str) -> List<List<Text>> {
  stdout.lines()
    .map(line => line.words().map(word => copy word))
    .filter(words => words.size > 10 and words[0].to_int() is not none)
}

fn number_at(row: [Text], column: Int) -> Int { row[column].to_int() else panic("it's a number") }

test "the peak starts afresh at each step, never falls within one, and ends in the summary"
    with scenarios {
  steps = "join 9\nwrite 60\nsettle\nfail 3\nsettle\nretire 1 2\nsettle\njoin 3\nsettle\n"
  seed = each(1..=20)
  with_tool(() => {
    stdout = run_command("--watch --seats 1 --delay 1 --seed {seed}", input: steps).stdout
    var so_far = 0, highest = 0
    for row in rows_of(stdout) {
      (fatal, peak) = (number_at(row, 3), number_at(row, 5))
      expect peak >= max(so_far, fatal)

      // Watching shows every tick that raises it, so a step's own row has nothing to add.
      if row[10] != "..." { expect peak == max(so_far, fatal) }
      so_far = if row[10] == "..." { peak } else { fatal }
      highest = max(highest, peak)
    }

    expect highest > 3 and stdout.contains("and {highest} at the peak.")
  })
}

test "watching shows a tick that changes only the peak" with scenarios {
  // In tick 123, the count of fatal trios rises to 31 and falls back.
  steps = """
    join 5
    rebalance
    write 10
    write 20
    join 3
    write 3
    fail 1 6
    run 24
    write 27
    run 27
    join 3
    cut 5 9 3 2
    run 5
    write 40
    write 40
    heal
    run 70
    """
  with_tool(() => {
    options = "--watch --room 3 --seats 1 --loss 50 --delay 1 --seed 62"
    rows = rows_of(run_command(options, input: steps).stdout)
    expect rows.filter(row => 122 <= number_at(row, 0) <= 123).map(row => row[..9].join(" "))
      == ["122 9 45 30 4 30 8 81 6", "123 9 45 30 4 31 8 81 6"]
  })
}

test "a rebalance wins back the partners that a repair cost" with scenarios {
  with_tool(() => {
    steps = "join 10\nwrite 70\nsettle\nfail 1\nsettle\nrebalance\nsettle\n"
    rows = rows_of(run_command("", input: steps).stdout)
    expect number_at(rows[4], 2) < 6
    expect rows[6][1..=4].join(" ") == "9 6 6 0"
  })
}

test "a settle gives up after just as many ticks as it's allowed" with scenarios {
  with_tool(() => {
    result = run_command("--patience 7 --loss 100", input: "join 3\nsettle\nrun 1\n")
    expect result.exit_code == 1 and rows_of(result.stdout).map(row => row[0]) == ["0", "7"]
  })
}

test "one lost block shows in its column and in the summary" with scenarios {
  with_tool(() => {
    stdout = run_command("", input: "join 3\nwrite 1\nsettle\nfail 1 2 3\n").stdout
    expect rows_of(stdout)[3][8] == "1" and stdout.ends_with("Blocks lost: 1 of 1.\n")
  })
}

test "a survivor takes the room of a block that's lost in the mail" with scenarios {
  // One group is left, with room for two of the three blocks. Two of them are only in the mail at
  // the failure, and one of those is never saved.
  steps = "join 5\nwrite 3\nrun 7\nfail 2 3\nsettle\nshow groups\n"
  with_tool(() => {
    stdout = run_command("--room 2 {quiet_network}", input: steps).stdout
    expect rows_of(stdout).last_items(2).map(row => row[7..=8].join(" ")) == ["1 2", "0 1"]
    expect stdout.contains("1 4 5  2       2         0") and not stdout.contains("waiting")
  })
}

test "a block that's lost to a late confirmation isn't said to be waiting" with scenarios {
  // The last confirmation is in the mail when the whole new group fails, and the last old copy
  // goes.
  steps = "join 6\nwrite 1\nsettle\nretire 1 2 3\nrun 16\nfail 4 5 6\nsettle\n"
  with_tool(() => {
    stdout = run_command("--seats 1 {quiet_network}", input: steps).stdout
    expect rows_of(stdout).last_items(2).map(row => row[7..=8].join(" ")) == ["1 0", "0 1"]
    expect stdout.ends_with("at the peak.\nBlocks lost: 1 of 1.\n")
  })
}

test "each option reaches the simulation" with scenarios {
  option = each("--seats 3", "--room 90", "--rate 3", "--loss 11", "--repeats 6", "--delay 4")
  with_tool(() => {
    result = run_command("tour {option}")
    expect result.exit_code == 0 and result.stdout != tour_output.utf8_lossy()
  })
}

test "the machines' racks are listed once a named rack has joined, even if it's empty"
    with scenarios {
  with_tool(() => {
    steps = "join 1\nshow machines\njoin 1 rack a\nfail 2\nshow machines\n"
    stdout = run_command("", input: steps).stdout
    expect stdout.contains("partners\n1        serving  0      0       0\n")
    expect stdout.contains("""
      machine  state    seats  copies  partners  rack
      1        serving  0      0       0         -
      2        failed   0      0       0         a
      """)
  })
}

test "six racks of ten lose nothing when the first one fails, and 840 blocks if they're unnamed"
    with scenarios {
  unnamed = "join 60\nwrite 8400\nsettle\nfail 1 2 3 4 5 6 7 8 9 10\n"
  with_tool(() => {
    rows = rows_of(run_command("--room 300", input: six_racks).stdout)
    expect rows.last_items(2).map(row => row[7..=8].join(" ")) == ["4200 0", "0 0"]
    expect run_command("--room 300", input: unnamed).stdout.ends_with("Blocks lost: 840 of 8400.\n")
  })
}

test "another rack is advised just when three or more machines serve in fewer than three racks"
    with scenarios {
  (steps, waiting, lacks_racks) = each(
    ("fail 5", 4, true),
    ("retire 5", 4, true),
    ("fail 1 5", 4, true),
    ("fail 3 4 5\njoin 1 rack a", 4, true),
    ("fail 3 4", 4, true),
    ("fail 1", 2, false),
    ("fail 1 2 3", 4, false),
    ("retire 1 2 3 4 5", 4, false),
  )
  script = "join 2 rack a\njoin 2 rack b\njoin 1\nwrite 4\nsettle\n{steps}\n"
  with_tool(() => {
    summary = run_command("--room 1", input: script).stdout
    refusal = run_command("--room 1", input: "{script}write 1\n").stderr
    if lacks_racks {
      expect summary.ends_with("room: {waiting}. Join machines in another rack.\n")
      expect refusal.ends_with("room for 0 more blocks; join machines in another rack\n")
    } else {
      expect summary.ends_with("room: {waiting}. Join more machines.\n")
      expect refusal.ends_with("room for 0 more blocks; join more machines or raise --room\n")
    }
  })
}

// Rack a has machines 1, 2, 7 and 8, and rack b has 3, 4 and 9. Then 2 fails, 4 retires, and 7 is
// left retiring.
const mixed_racks = """
  join 2 rack a
  join 2 rack b
  join 2
  join 2 rack a
  join 1 rack b
  join 2 rack c
  join 1 rack d
  write 60
  settle
  fail 2
  retire 4
  settle
  retire 7
  run 9
  """

test "a command on racks does what naming their machines in rising order does" with scenarios {
  (by_rack, by_number) = each(
    ("fail rack b a", "fail 1 3 7 8 9"),
    ("fail rack d a", "fail 1 7 8 12"),
    ("retire rack b a", "retire 1 3 8 9"),
    ("cut rack a", "cut 1 7 8"),
  )
  rest = "run 90\nshow machines\nheal\nsettle\nshow groups\n"
  with_tool(() => {
    expected = run_command("--watch", input: "{mixed_racks}\n{by_number}\n{rest}")
    expect expected.exit_code == 0
    expect run_command("--watch", input: "{mixed_racks}\n{by_rack}\n{rest}")
      == CommandResult { stdout: expected.stdout.replace(by_number, by_rack) }
  })
}

test "a command on racks is refused at the first one that it can't act on" with scenarios {
  (steps, message) = each(
    ("fail rack a A x", "there's no rack A"),
    ("cut rack 5", "there's no rack 5"),
    ("fail 12\nretire rack x d", "there's no rack x"),
    ("fail 12\nfail rack a d x", "rack d has no running machines"),
    ("retire 12\nsettle\ncut rack d", "rack d has no running machines"),
    ("retire 12\nretire rack a d", "rack d has no serving machines"),
  )
  with_tool(() => {
    result = run_command("", input: "{mixed_racks}\n{steps}\n")
    expect result.exit_code == 2
    expect result.stderr == "copysets: line {14 + steps.lines().size}: {message}\n"
  })
}

test "a refused step gets no heading, with racks or without" with scenarios {
  with_tool(() => {
    expect run_command("", input: "join 3\nshow groups\nfail 4\n").stdout.ends_with(" 100\n\n")
    expect run_command("", input: "join 3 rack a\nshow trios\nfail 4\n").stdout
      .ends_with("kind\n\n")
    expect run_command("", input: each("cut rack a\n", "cut 1\n")).stdout == ""
  })
}

test "the heading still comes before the rows that watching adds" with scenarios {
  steps = "join 2\njoin 1 rack a\nwrite 1\nshow trios\n{each("settle", "run 99")}\n"
  with_tool(() => {
    expect run_command("--watch", input: steps).stdout.contains("kind\n\n  tick  machines")
  })
}

test "machines with no rack are racks of their own, and only allowed trios have room"
    with scenarios {
  steps = """
    show racks
    join 2 rack us-1a
    join 2
    write 6
    run 500
    show groups
    show machines
    show racks
    write 1
    """
  stdout = """
    rack  machines  copies  only here

      tick  machines  groups  fatal  temporary  peak  partners  fragile   lost   copied  step
         0         2       0      0          0     0         0        0      0        0  join 2 rack us-1a
         0         4       2      0          0     0         0        0      0        0  join 2
         0         4       2      0          0     0         0        6      0        0  write 6
       500         4       2      2          0     2       2-3        0      0       12  run 500

    group  blocks  in place  room left
    1 3 4  3       3         0
    2 3 4  3       3         0

    machine  state    seats  copies  partners  rack
    1        serving  1      3       2         us-1a
    2        serving  1      3       2         us-1a
    3        serving  2      6       3         -
    4        serving  2      6       3         -

    rack   machines  copies  only here
    us-1a  2         6       0


    """
  with_tool(() => {
    expect run_command("--room 3", input: steps) == CommandResult {
      exit_code: 2,
      stdout,
      stderr: "copysets: line 9: there's room for 0 more blocks; join more machines or raise --room\n",
    }
  })
}

test "blocks outlive two racks, and wait for a third" with scenarios {
  steps = """
    join 4 rack west
    join 4 rack east
    join 4 rack East
    write 40
    run 500
    show racks
    fail rack east west
    run 500
    show racks
    """
  stdout = """
      tick  machines  groups  fatal  temporary  peak  partners  fragile   lost   copied  step
         0         4       0      0          0     0         0        0      0        0  join 4 rack west
         0         8       0      0          0     0         0        0      0        0  join 4 rack east
         0        12       4      0          0     0         0        0      0        0  join 4 rack East
         0        12       4      0          0     0         0       40      0        0  write 40
       500        12       4      4          0     4         2        0      0       80  run 500

    rack  machines  copies  only here
    west  4         40      0
    east  4         40      0
    East  4         40      0

      tick  machines  groups  fatal  temporary  peak  partners  fragile   lost   copied  step
       500         4       0      0          0     4         0       40      0       80  fail rack east west
      1000         4       0      0          0     0         0       40      0       80  run 500

    rack  machines  copies  only here
    west  0         0       0
    east  0         0       0
    East  4         40      40

    Fatal trios: 0 of 4 possible, and 4 at the peak.
    Fragile blocks, with one or two copies: 40 of 40.
    Blocks waiting for a group with room: 40. Join machines in another rack.

    """
  with_tool(() => {
    expect run_command("--seats 1", input: steps) == CommandResult { stdout }
  })
}

test "a repair takes its new member from the rack that lost one" with scenarios {
  steps = """
    join 2 rack a
    join 2 rack b
    join 2 rack c
    write 8
    run 500
    fail 5
    run 500
    show racks
    """
  stdout = """
      tick  machines  groups  fatal  temporary  peak  partners  fragile   lost   copied  step
         0         2       0      0          0     0         0        0      0        0  join 2 rack a
         0         4       0      0          0     0         0        0      0        0  join 2 rack b
         0         6       2      0          0     0         0        0      0        0  join 2 rack c
         0         6       2      0          0     0         0        8      0        0  write 8
       500         6       2      2          0     2         2        0      0       16  run 500
       500         5       2      1          0     2       1-2        4      0       16  fail 5
      1000         5       2      2          0     2       2-4        0      0       20  run 500

    rack  machines  copies  only here
    a     2         8       0
    b     2         8       0
    c     1         8       0

    Fatal trios: 2 of 10 possible, and 2 at the peak.
    With the same blocks scattered at random: about 6.

    """
  with_tool(() => {
    expect run_command("--seats 1 --room 4", input: steps) == CommandResult { stdout }
  })
}

test "a waiting block gets a group when an emptied rack is filled again" with scenarios {
  steps = """
    join 1 rack a
    join 1 rack b
    join 1 rack c
    write 1
    run 500
    fail rack c
    join 1 rack a
    run 500
    join 1 rack c
    run 500
    show groups
    show machines
    """
  stdout = """
      tick  machines  groups  fatal  temporary  peak  partners  fragile   lost   copied  step
         0         1       0      0          0     0         0        0      0        0  join 1 rack a
         0         2       0      0          0     0         0        0      0        0  join 1 rack b
         0         3       1      0          0     0         0        0      0        0  join 1 rack c
         0         3       1      0          0     0         0        1      0        0  write 1
       500         3       1      1          0     1         2        0      0        2  run 500
       500         2       0      0          0     1         1        1      0        2  fail rack c
       500         3       0      0          0     0       0-1        1      0        2  join 1 rack a
      1000         3       0      0          0     0       0-1        1      0        2  run 500
      1000         4       2      0          0     0       0-1        1      0        2  join 1 rack c
      1500         4       2      1          0     1       0-2        0      0        3  run 500

    group  blocks  in place  room left
    1 2 5  1       1         99
    2 4 5  0       0         100

    machine  state    seats  copies  partners  rack
    1        serving  1      1       2         a
    2        serving  2      1       2         b
    3        failed   0      0       0         c
    4        serving  1      0       0         a
    5        serving  2      1       2         c

    Fatal trios: 1 of 4 possible, and 1 at the peak.
    With the same blocks scattered at random: about 1.

    """
  with_tool(() => {
    expect run_command("", input: steps) == CommandResult { stdout }
  })
}

test "a retiring rack keeps its copies while another is cut off" with scenarios {
  steps = """
    join 1 rack a
    join 2
    join 1 rack d
    write 4
    run 500
    cut rack d
    retire rack a
    run 500
    show racks
    heal
    run 500
    show racks
    retire rack d a
    """
  stdout = """
      tick  machines  groups  fatal  temporary  peak  partners  fragile   lost   copied  step
         0         1       0      0          0     0         0        0      0        0  join 1 rack a
         0         3       1      0          0     0         0        0      0        0  join 2
         0         4       4      0          0     0         0        0      0        0  join 1 rack d
         0         4       4      0          0     0         0        4      0        0  write 4
       500         4       4      4          0     4         3        0      0        8  run 500
       500         4       4      4          0     4         3        0      0        8  cut rack d
       500         4       1      4          3     4         3        0      0        8  retire rack a
      1000         4       1      2          1     4         3        0      0       10  run 500

    rack  machines  copies  only here
    a     1         3       0
    d     1         3       0

      tick  machines  groups  fatal  temporary  peak  partners  fragile   lost   copied  step
      1000         4       1      2          1     2         3        0      0       10  heal
      1500         3       1      1          0     2         2        0      0       11  run 500

    rack  machines  copies  only here
    a     0         0       0
    d     1         4       0


    """
  with_tool(() => {
    expect run_command("--seats 3", input: steps) == CommandResult {
      exit_code: 2,
      stdout,
      stderr: "copysets: line 13: rack a has no serving machines\n",
    }
  })
}

test "what's only in one rack is lost with it" with scenarios {
  steps = """
    join 1 rack 1
    join 1 rack 3
    join 1 rack 2
    write 6
    show racks
    fail rack 2
    fail rack 3 4
    """
  stdout = """
      tick  machines  groups  fatal  temporary  peak  partners  fragile   lost   copied  step
         0         1       0      0          0     0         0        0      0        0  join 1 rack 1
         0         2       0      0          0     0         0        0      0        0  join 1 rack 3
         0         3       1      0          0     0         0        0      0        0  join 1 rack 2
         0         3       1      0          0     0         0        6      0        0  write 6

    rack  machines  copies  only here
    1     1         0       0
    3     1         2       2
    2     1         4       4

      tick  machines  groups  fatal  temporary  peak  partners  fragile   lost   copied  step
         0         2       0      0          0     0         0        2      4        0  fail rack 2

    """
  with_tool(() => {
    expect run_command("", input: steps)
      == CommandResult { exit_code: 2, stdout, stderr: "copysets: line 7: there's no rack 4\n" }
  })
}

test "a write to two racks is refused" with scenarios {
  steps = "join 5 rack a\njoin 5 rack b\nwrite 1\n"
  stdout = """
      tick  machines  groups  fatal  temporary  peak  partners  fragile   lost   copied  step
         0         5       0      0          0     0         0        0      0        0  join 5 rack a
         0        10       0      0          0     0         0        0      0        0  join 5 rack b

    """
  with_tool(() => {
    expect run_command("", input: steps) == CommandResult {
      exit_code: 2,
      stdout,
      stderr: "copysets: line 3: there's room for 0 more blocks; join machines in another rack\n",
    }
  })
}

test "a rack that's named twice stops the script before it starts" with scenarios {
  steps = "join 3 rack a\nfail rack a a\n"
  with_tool(() => {
    expect run_command("", input: steps) == CommandResult {
      exit_code: 2,
      stderr: "copysets: line 2: expected the names of one or more different racks\n",
    }
  })
}

test "a join evens the groups that it forms for waiting blocks, with no racks too" with scenarios {
  steps = """
    join 6
    write 20
    retire 1
    join 5
    show machines
    fail 12
    """
  stdout = """
      tick  machines  groups  fatal  temporary  peak  partners  fragile   lost   copied  step
         0         6       2      0          0     0         0        0      0        0  join 6
         0         6      20      0          0     0         0       20      0        0  write 20
         0         6      10      0          0     0         0       20      0        0  retire 1
         0        11      20      0          0     0         0       20      0        0  join 5

    machine  state     seats  copies  partners
    1        retiring  0      5       0
    2        serving   6      1       0
    3        serving   6      3       0
    4        serving   6      2       0
    5        serving   6      6       0
    6        serving   6      3       0
    7        serving   6      0       0
    8        serving   6      0       0
    9        serving   6      0       0
    10       serving   6      0       0
    11       serving   6      0       0


    """
  with_tool(() => {
    expect run_command("--seats 1 --room 1", input: steps)
      == CommandResult { exit_code: 2, stdout, stderr: "copysets: line 6: there's no machine 12\n" }
  })
}

test "a moved machine keeps its copies, and the rack that it left is still listed" with scenarios {
  steps = """
    join 1 rack a
    join 1 rack b
    join 1 rack c
    write 4
    run 500
    move 1 rack d
    run 500
    show machines
    show racks
    fail rack a
    """
  stdout = """
      tick  machines  groups  fatal  temporary  peak  partners  fragile   lost   copied  step
         0         1       0      0          0     0         0        0      0        0  join 1 rack a
         0         2       0      0          0     0         0        0      0        0  join 1 rack b
         0         3       1      0          0     0         0        0      0        0  join 1 rack c
         0         3       1      0          0     0         0        4      0        0  write 4
       500         3       1      1          0     1         2        0      0        8  run 500
       500         3       1      1          0     1         2        0      0        8  move 1 rack d
      1000         3       1      1          0     1         2        0      0        8  run 500

    machine  state    seats  copies  partners  rack
    1        serving  1      4       2         d
    2        serving  1      4       2         b
    3        serving  1      4       2         c

    rack  machines  copies  only here
    a     0         0       0
    b     1         4       0
    c     1         4       0
    d     1         4       0


    """
  with_tool(() => {
    expect run_command("", input: steps) == CommandResult {
      exit_code: 2,
      stdout,
      stderr: "copysets: line 10: rack a has no running machines\n",
    }
  })
}

test "a machine can move to its own rack, a new one or one that's in use" with scenarios {
  steps = """
    join 1 rack a
    join 1 rack b
    join 1 rack c
    join 1 rack a
    write 4
    run 500
    move 2 rack b
    move 4 rack d
    run 500
    move 1 rack d
    show racks
    fail rack d
    """
  stdout = """
      tick  machines  groups  fatal  temporary  peak  partners  fragile   lost   copied  step
         0         1       0      0          0     0         0        0      0        0  join 1 rack a
         0         2       0      0          0     0         0        0      0        0  join 1 rack b
         0         3       1      0          0     0         0        0      0        0  join 1 rack c
         0         4       2      0          0     0         0        0      0        0  join 1 rack a
         0         4       2      0          0     0         0        4      0        0  write 4
       500         4       2      2          0     2       2-3        0      0        8  run 500
       500         4       2      2          0     2       2-3        0      0        8  move 2 rack b
       500         4       2      2          0     2       2-3        0      0        8  move 4 rack d
      1000         4       2      2          0     2       2-3        0      0        8  run 500
      1000         4       2      2          0     2       2-3        0      0        8  move 1 rack d

    rack  machines  copies  only here
    a     0         0       0
    b     1         4       0
    c     1         4       0
    d     2         4       0

      tick  machines  groups  fatal  temporary  peak  partners  fragile   lost   copied  step
      1000         2       0      0          0     2         1        4      0        8  fail rack d

    Fatal trios: 0 of 0 possible, and 2 at the peak.
    Fragile blocks, with one or two copies: 4 of 4.
    Blocks waiting for a group with room: 4. Join more machines.

    """
  with_tool(() => {
    expect run_command("", input: steps) == CommandResult { stdout }
  })
}

test "a write forms the groups that a move has allowed" with scenarios {
  steps = """
    join 1 rack a
    join 1 rack b
    join 1 rack c
    join 1 rack a
    write 2
    run 500
    move 4 rack d
    write 2
    run 500
    show groups
    move 5 rack d
    """
  stdout = """
      tick  machines  groups  fatal  temporary  peak  partners  fragile   lost   copied  step
         0         1       0      0          0     0         0        0      0        0  join 1 rack a
         0         2       0      0          0     0         0        0      0        0  join 1 rack b
         0         3       1      0          0     0         0        0      0        0  join 1 rack c
         0         4       2      0          0     0         0        0      0        0  join 1 rack a
         0         4       2      0          0     0         0        2      0        0  write 2
       500         4       2      2          0     2       2-3        0      0        4  run 500
       500         4       2      2          0     2       2-3        0      0        4  move 4 rack d
       500         4       4      2          0     2       2-3        2      0        4  write 2
      1000         4       4      4          0     4         3        0      0        8  run 500

    group  blocks  in place  room left
    1 2 3  1       1         0
    1 2 4  1       1         0
    1 3 4  1       1         0
    2 3 4  1       1         0


    """
  with_tool(() => {
    expect run_command("--room 1", input: steps)
      == CommandResult { exit_code: 2, stdout, stderr: "copysets: line 11: there's no machine 5\n" }
  })
}

test "waiting blocks are repaired as soon as a move makes room" with scenarios {
  steps = """
    join 1 rack a
    join 1 rack b
    join 1 rack c
    write 2
    run 500
    fail rack c
    join 1 rack a
    run 500
    move 4 rack c
    run 500
    show groups
    """
  stdout = """
      tick  machines  groups  fatal  temporary  peak  partners  fragile   lost   copied  step
         0         1       0      0          0     0         0        0      0        0  join 1 rack a
         0         2       0      0          0     0         0        0      0        0  join 1 rack b
         0         3       1      0          0     0         0        0      0        0  join 1 rack c
         0         3       1      0          0     0         0        2      0        0  write 2
       500         3       1      1          0     1         2        0      0        4  run 500
       500         2       0      0          0     1         1        2      0        4  fail rack c
       500         3       0      0          0     0       0-1        2      0        4  join 1 rack a
      1000         3       0      0          0     0       0-1        2      0        4  run 500
      1000         3       1      0          0     0       0-1        2      0        4  move 4 rack c
      1500         3       1      1          0     1         2        0      0        6  run 500

    group  blocks  in place  room left
    1 2 4  2       2         98

    Fatal trios: 1 of 1 possible, and 1 at the peak.
    With the same blocks scattered at random: about 1.

    """
  with_tool(() => {
    expect run_command("", input: steps) == CommandResult { stdout }
  })
}

test "a machine with no rack can be given one, and stays on its side of a cut" with scenarios {
  steps = """
    join 3
    write 6
    cut 2
    move 2 rack x
    run 500
    show machines
    show racks
    heal
    run 500
    """
  stdout = """
      tick  machines  groups  fatal  temporary  peak  partners  fragile   lost   copied  step
         0         3       1      0          0     0         0        0      0        0  join 3
         0         3       1      0          0     0         0        6      0        0  write 6
         0         3       1      0          0     0         0        6      0        0  cut 2
         0         3       1      0          0     0         0        6      0        0  move 2 rack x
       500         3       1      0          0     0       0-1        6      0        4  run 500

    machine  state    seats  copies  partners  rack
    1        serving  1      4       1         -
    2        serving  1      2       0         x
    3        serving  1      4       1         -

    rack  machines  copies  only here
    x     1         2       2

      tick  machines  groups  fatal  temporary  peak  partners  fragile   lost   copied  step
       500         3       1      0          0     0       0-1        6      0        4  heal
      1000         3       1      1          0     1         2        0      0       12  run 500

    Fatal trios: 1 of 1 possible, and 1 at the peak.
    With the same blocks scattered at random: about 1.

    """
  with_tool(() => {
    expect run_command("", input: steps) == CommandResult { stdout }
  })
}

test "a move leaves new groups to a rebalance, and a retiring machine can't move" with scenarios {
  steps = """
    join 1 rack a
    join 1 rack b
    join 1 rack c
    join 1 rack a
    move 4 rack d
    rebalance
    retire rack d
    move 4 rack e
    """
  stdout = """
      tick  machines  groups  fatal  temporary  peak  partners  fragile   lost   copied  step
         0         1       0      0          0     0         0        0      0        0  join 1 rack a
         0         2       0      0          0     0         0        0      0        0  join 1 rack b
         0         3       1      0          0     0         0        0      0        0  join 1 rack c
         0         4       2      0          0     0         0        0      0        0  join 1 rack a
         0         4       2      0          0     0         0        0      0        0  move 4 rack d
         0         4       4      0          0     0         0        0      0        0  rebalance
         0         4       1      0          0     0         0        0      0        0  retire rack d

    """
  with_tool(() => {
    expect run_command("--seats 3", input: steps) == CommandResult {
      exit_code: 2,
      stdout,
      stderr: "copysets: line 8: machine 4 has already been told to retire\n",
    }
  })
}

test "a malformed move stops the script before it starts" with scenarios {
  with_tool(() => {
    expect run_command("", input: "join 3\nmove 1 2 rack a\n") == CommandResult {
      exit_code: 2,
      stderr: "copysets: line 2: expected the number of one machine, the word rack, and the name of one rack\n",
    }
  })
}

test "the help and the list of commands have move" with scenarios {
  with_tool(() => {
    expect run_command("--help").stdout.contains("move M rack NAME")
    expect run_command("", input: "carry 1\n").stderr.contains("retire, move, rebalance")
  })
}

test "moving one of sixty machines to a seventh rack makes no copies" with scenarios {
  steps = six_racks.utf8_lossy().replace("fail rack a", "move 1 rack g")
  with_tool(() => {
    rows = rows_of(run_command("--room 300", input: steps).stdout)
    expect rows.last_items(3).map(row => row[9..=10].join(" "))
      == ["16800 settle", "16800 move", "16800 settle"]
  })
}

test "a move that can't be made says why, and prints no row" with scenarios {
  (steps, message) = each(
    ("fail 1\nmove 1 rack a", "machine 1 has already failed"),
    ("retire 1\nmove 1 rack a", "machine 1 has already been told to retire"),
    ("run 1\nmove 1 rack c", "group 1 2 3 would have two machines in rack c"),
    (
      "retire 3\nmove 1 rack c",
      "a block that machines 1 2 3 hold or failed with would be in only two racks",
    ),
  )
  script = "join 1 rack a\njoin 1 rack b\njoin 1 rack c\nwrite 1\nsettle\n{steps}\n"
  with_tool(() => {
    result = run_command("", input: script)
    expect result.exit_code == 2 and result.stderr == "copysets: line 7: {message}\n"
    expect rows_of(result.stdout).size == 6
  })
}

test "a move that old news makes unsafe can be made after a heal and a settle" with scenarios {
  steps = """
    join 1 rack a
    join 1 rack b
    join 1 rack c
    write 1
    settle
    retire 3
    join 1 rack d
    run 6
    cut 1 2 3 4
    retire 2
    """
  with_tool(() => {
    expect run_command(quiet_network, input: "{steps}\nmove 4 rack b\n").stderr
      == "copysets: line 11: a machine acting on old news could leave a block in two racks; "
        + "heal any cut, and settle first\n"
    expect run_command(
      quiet_network,
      input: "{steps}\nheal\njoin 1\nsettle\nmove 4 rack b\n",
    ).exit_code == 0
  })
}

test "fragile blocks are counted out of all that were written, after the line on scattering"
    with scenarios {
  steps = """
    join 3
    write 4
    run 500
    write 3
    """
  stdout = """
      tick  machines  groups  fatal  temporary  peak  partners  fragile   lost   copied  step
         0         3       1      0          0     0         0        0      0        0  join 3
         0         3       1      0          0     0         0        4      0        0  write 4
       500         3       1      1          0     1         2        0      0        8  run 500
       500         3       1      1          0     1         2        3      0        8  write 3

    Fatal trios: 1 of 1 possible, and 1 at the peak.
    With the same blocks scattered at random: about 1.
    Fragile blocks, with one or two copies: 3 of 7.

    """
  with_tool(() => {
    expect run_command("", input: steps) == CommandResult { stdout }
  })
}

test "a rack that was cut off before a write takes none of it when it fails" with scenarios {
  steps = """
    join 1 rack a
    join 1 rack b
    join 1 rack c
    cut rack a
    write 100
    run 10000
    fail rack a
    """
  with_tool(() => {
    rows = rows_of(run_command("", input: steps).stdout)
    expect rows[6][7..=8].join(" ") == "100 0"
  })
}

test "a block that would start on a cut-off machine starts on its group's lowest other one"
    with scenarios {
  steps = """
    join 1 rack a
    join 1 rack b
    join 1 rack c
    cut rack c
    write 6
    show racks
    run 500
    fail rack c
    """
  stdout = """
      tick  machines  groups  fatal  temporary  peak  partners  fragile   lost   copied  step
         0         1       0      0          0     0         0        0      0        0  join 1 rack a
         0         2       0      0          0     0         0        0      0        0  join 1 rack b
         0         3       1      0          0     0         0        0      0        0  join 1 rack c
         0         3       1      0          0     0         0        0      0        0  cut rack c
         0         3       1      0          0     0         0        6      0        0  write 6

    rack  machines  copies  only here
    a     1         4       4
    b     1         2       2
    c     1         0       0

      tick  machines  groups  fatal  temporary  peak  partners  fragile   lost   copied  step
       500         3       1      0          0     0       0-1        6      0        6  run 500
       500         2       0      0          0     0         1        6      0        6  fail rack c

    Fatal trios: 0 of 0 possible, and 0 at the peak.
    Fragile blocks, with one or two copies: 6 of 6.
    Blocks waiting for a group with room: 6. Join more machines.

    """
  with_tool(() => {
    expect run_command("", input: steps) == CommandResult { stdout }
  })
}

test "a block whose whole group is cut off starts where it would have" with scenarios {
  steps = """
    join 3
    cut 1 2 3
    write 6
    fail 3
    """
  stdout = """
      tick  machines  groups  fatal  temporary  peak  partners  fragile   lost   copied  step
         0         3       1      0          0     0         0        0      0        0  join 3
         0         3       1      0          0     0         0        0      0        0  cut 1 2 3
         0         3       1      0          0     0         0        6      0        0  write 6
         0         2       0      0          0     0         0        2      4        0  fail 3

    Fatal trios: 0 of 0 possible, and 0 at the peak.
    Fragile blocks, with one or two copies: 2 of 6.
    Blocks waiting for a group with room: 2. Join more machines.
    Blocks lost: 4 of 6.

    """
  with_tool(() => {
    expect run_command("", input: steps) == CommandResult { stdout }
  })
}

// Machine 3 fails, and its blocks are repaired on machine 4.
const repaired = """
  join 1 rack a
  join 1 rack b
  join 1 rack x
  write 4
  run 500
  fail 3
  join 1 rack c
  run 500
  """

const repaired_rows = """
    tick  machines  groups  fatal  temporary  peak  partners  fragile   lost   copied  step
       0         1       0      0          0     0         0        0      0        0  join 1 rack a
       0         2       0      0          0     0         0        0      0        0  join 1 rack b
       0         3       1      0          0     0         0        0      0        0  join 1 rack x
       0         3       1      0          0     0         0        4      0        0  write 4
     500         3       1      1          0     1         2        0      0        8  run 500
     500         2       0      0          0     1         1        4      0        8  fail 3
     500         3       1      0          0     0       0-1        4      0        8  join 1 rack c
    1000         3       1      1          0     1         2        0      0       12  run 500
  """

test "a failure that has been repaired lets no unsafe move through" with scenarios {
  retired = "  1000         3       0      1          1     1         2        0      0       12  retire 4\n"
  joined = "  1000         4       1      1          1     1       0-2        0      0       12  join 1 rack d\n"
  failed =
    "  1000         2       0      0          0     1         1        4      0       12  fail 4\n"
  (steps, rows) = each(
    ("retire 4\nmove 1 rack b", retired),
    ("retire 4\njoin 1 rack d\nmove 1 rack c", retired + joined),
    ("fail 4\nmove 1 rack c", failed),
  )
  with_tool(() => {
    expect run_command("", input: "{repaired}\n{steps}\n") == CommandResult {
      exit_code: 2,
      stdout: "{repaired_rows}\n{rows}",
      stderr: "copysets: line {8 + steps.lines().size}: "
        + "a block that machines 1 2 4 hold or failed with would be in only two racks\n",
    }
  })
}

test "a machine can move into the rack of a failure that has been repaired" with scenarios {
  rows = """
      1000         3       0      1          1     1         2        0      0       12  retire 4
      1000         3       0      1          1     1         2        0      0       12  move 1 rack x
      1000         1       0      0          0     1         0        4      0       12  fail rack x b

    Fatal trios: 0 of 0 possible, and 1 at the peak.
    Fragile blocks, with one or two copies: 4 of 4.
    Blocks waiting for a group with room: 4. Join more machines.

    """
  with_tool(() => {
    expect run_command("", input: "{repaired}\nretire 4\nmove 1 rack x\nfail rack x b\n")
      == CommandResult { stdout: "{repaired_rows}\n{rows}" }
  })
}

test "a repair in a settle counts just as one in a run does" with scenarios {
  steps = repaired.replace("write 4", "write 100").replace("run 500", "settle")
  with_tool(() => {
    result = run_command("", input: "{steps}\nretire 4\nmove 1 rack b\nfail rack b c\n")
    expect result.exit_code == 2 and result.stderr.starts_with("copysets: line 10: a block that")
  })
}

test "a rack that has been repaired lets no unsafe move through, with no block waiting"
    with scenarios {
  steps = six_racks.utf8_lossy() + "retire 46\nmove 58 rack e\nfail rack e b\nsettle\n"
  with_tool(() => {
    result = run_command("--room 300", input: steps)
    expect result.exit_code == 2 and rows_of(result.stdout).last()?.last() == "46"
    expect result.stderr.ends_with(
      "machines 11 46 58 hold or failed with would be in only two racks\n"
    )
  })
}
