// Commands on whole racks, and what survives them.
import server/scenarios { CommandResult }
import ../main { refused, rows_of, run_tool, six_racks }

test "six racks of ten lose nothing when the first one fails, and 840 blocks if they're unnamed"
    with scenarios {
  unnamed = "join 60\nwrite 8400\nsettle\nfail 1 2 3 4 5 6 7 8 9 10\n"
  rows = rows_of(run_tool("--room 300", six_racks).stdout)
  expect rows.last_items(2).map(row => (row.fragile, row.lost)) == [(4200, 0), (0, 0)]
  expect run_tool("--room 300", unnamed).stdout.ends_with("Blocks lost: 840 of 8400.\n")
}

test "blocks outlive two racks, and wait for a third" with scenarios {
  steps = """
    join 4 rack west
    join 4 rack east
    join 4 rack East
    write 40
    run 500
    show racks
    fail rack east west
    run 500
    show racks
    """
  stdout = """
      tick  machines  groups  fatal  temporary  peak  partners  fragile   lost   copied  step
         0         4       0      0          0     0         0        0      0        0  join 4 rack west
         0         8       0      0          0     0         0        0      0        0  join 4 rack east
         0        12       4      0          0     0         0        0      0        0  join 4 rack East
         0        12       4      0          0     0         0       40      0        0  write 40
       500        12       4      4          0     4         2        0      0       80  run 500

    rack  machines  copies  only here
    west  4         40      0
    east  4         40      0
    East  4         40      0

      tick  machines  groups  fatal  temporary  peak  partners  fragile   lost   copied  step
       500         4       0      0          0     4         0       40      0       80  fail rack east west
      1000         4       0      0          0     0         0       40      0       80  run 500

    rack  machines  copies  only here
    west  0         0       0
    east  0         0       0
    East  4         40      40

    Fatal trios: 0 of 4 possible, and 4 at the peak.
    Fragile blocks, with one or two copies: 40 of 40.
    Blocks waiting for a group with room: 40. Join machines in another rack.

    """
  expect run_tool("--seats 1", steps) == CommandResult { stdout }
}

test "what's only in one rack is lost with it, and an unknown rack can't fail" with scenarios {
  steps = """
    join 1 rack 1
    join 1 rack 3
    join 1 rack 2
    write 6
    show racks
    fail rack 2
    fail rack 3 4
    """
  stdout = """
      tick  machines  groups  fatal  temporary  peak  partners  fragile   lost   copied  step
         0         1       0      0          0     0         0        0      0        0  join 1 rack 1
         0         2       0      0          0     0         0        0      0        0  join 1 rack 3
         0         3       1      0          0     0         0        0      0        0  join 1 rack 2
         0         3       1      0          0     0         0        6      0        0  write 6

    rack  machines  copies  only here
    1     1         0       0
    3     1         2       2
    2     1         4       4

      tick  machines  groups  fatal  temporary  peak  partners  fragile   lost   copied  step
         0         2       0      0          0     0         0        2      4        0  fail rack 2

    """
  expect run_tool("", steps) == refused(stdout, "line 7: there's no rack 4")
}

test "a retiring rack keeps its copies while another is cut off, and can't retire twice"
    with scenarios {
  steps = """
    join 1 rack a
    join 2
    join 1 rack d
    write 4
    run 500
    cut rack d
    retire rack a
    run 500
    show racks
    heal
    run 500
    show racks
    retire rack d a
    """
  stdout = """
      tick  machines  groups  fatal  temporary  peak  partners  fragile   lost   copied  step
         0         1       0      0          0     0         0        0      0        0  join 1 rack a
         0         3       1      0          0     0         0        0      0        0  join 2
         0         4       4      0          0     0         0        0      0        0  join 1 rack d
         0         4       4      0          0     0         0        4      0        0  write 4
       500         4       4      4          0     4         3        0      0        8  run 500
       500         4       4      4          0     4         3        0      0        8  cut rack d
       500         4       1      4          3     4         3        0      0        8  retire rack a
      1000         4       1      2          1     4         3        0      0       10  run 500

    rack  machines  copies  only here
    a     1         3       0
    d     1         3       0

      tick  machines  groups  fatal  temporary  peak  partners  fragile   lost   copied  step
      1000         4       1      2          1     2         3        0      0       10  heal
      1500         3       1      1          0     2         2        0      0       11  run 500

    rack  machines  copies  only here
    a     0         0       0
    d     1         4       0


    """
  expect run_tool("--seats 3", steps) == refused(stdout, "line 13: rack a has no serving machines")
}

// Rack a has machines 1, 2, 7 and 8, and rack b has 3, 4 and 9. Then 2 fails, 4 retires, and 7 is
// left retiring.
const mixed_racks = """
  join 2 rack a
  join 2 rack b
  join 2
  join 2 rack a
  join 1 rack b
  join 2 rack c
  join 1 rack d
  write 60
  settle
  fail 2
  retire 4
  settle
  retire 7
  run 9
  """

test "a command on racks does what naming their machines in rising order does" with scenarios {
  (by_rack, by_number) = each(
    ("fail rack b a", "fail 1 3 7 8 9"),
    ("fail rack d a", "fail 1 7 8 12"),
    ("retire rack b a", "retire 1 3 8 9"),
    ("cut rack a", "cut 1 7 8"),
  )
  rest = "run 90\nshow machines\nheal\nsettle\nshow groups\n"
  expected = run_tool("--watch", "{mixed_racks}\n{by_number}\n{rest}")
  expect expected.exit_code == 0
  expect run_tool("--watch", "{mixed_racks}\n{by_rack}\n{rest}")
    == CommandResult { stdout: expected.stdout.replace(by_number, by_rack) }
}

test "a command on racks is refused at the first one that it can't act on" with scenarios {
  (steps, message) = each(
    ("fail rack a A x", "there's no rack A"),
    ("cut rack 5", "there's no rack 5"),
    ("fail 12\nretire rack x d", "there's no rack x"),
    ("fail 12\nfail rack a d x", "rack d has no running machines"),
    ("retire 12\nsettle\ncut rack d", "rack d has no running machines"),
    ("retire 12\nretire rack a d", "rack d has no serving machines"),
  )
  result = run_tool("", "{mixed_racks}\n{steps}\n")
  expect result.exit_code == 2
  expect result.stderr == "copysets: line {14 + steps.lines().size}: {message}\n"
}
