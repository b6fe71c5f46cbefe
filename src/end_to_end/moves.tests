// Moving a machine to another rack, and the moves that are refused.
import server/scenarios { CommandResult }
import ../main { quiet_network, refused, rows_of, run_tool, six_racks }

test "a machine can move to its own rack, a new one or one that's in use" with scenarios {
  steps = """
    join 1 rack a
    join 1 rack b
    join 1 rack c
    join 1 rack a
    write 4
    run 500
    move 2 rack b
    move 4 rack d
    run 500
    move 1 rack d
    show racks
    fail rack d
    """
  stdout = """
      tick  machines  groups  fatal  temporary  peak  partners  fragile   lost   copied  step
         0         1       0      0          0     0         0        0      0        0  join 1 rack a
         0         2       0      0          0     0         0        0      0        0  join 1 rack b
         0         3       1      0          0     0         0        0      0        0  join 1 rack c
         0         4       2      0          0     0         0        0      0        0  join 1 rack a
         0         4       2      0          0     0         0        4      0        0  write 4
       500         4       2      2          0     2       2-3        0      0        8  run 500
       500         4       2      2          0     2       2-3        0      0        8  move 2 rack b
       500         4       2      2          0     2       2-3        0      0        8  move 4 rack d
      1000         4       2      2          0     2       2-3        0      0        8  run 500
      1000         4       2      2          0     2       2-3        0      0        8  move 1 rack d

    rack  machines  copies  only here
    a     0         0       0
    b     1         4       0
    c     1         4       0
    d     2         4       0

      tick  machines  groups  fatal  temporary  peak  partners  fragile   lost   copied  step
      1000         2       0      0          0     2         1        4      0        8  fail rack d

    Fatal trios: 0 of 0 possible, and 2 at the peak.
    Fragile blocks, with one or two copies: 4 of 4.
    Blocks waiting for a group with room: 4. Join more machines.

    """
  expect run_tool("", steps) == CommandResult { stdout }
}

test "a moved machine keeps its copies, and the rack that it emptied is listed but can't fail"
    with scenarios {
  steps = """
    join 1 rack a
    join 1 rack b
    join 1 rack c
    write 4
    run 500
    move 1 rack d
    run 500
    show machines
    show racks
    fail rack a
    """
  stdout = """
      tick  machines  groups  fatal  temporary  peak  partners  fragile   lost   copied  step
         0         1       0      0          0     0         0        0      0        0  join 1 rack a
         0         2       0      0          0     0         0        0      0        0  join 1 rack b
         0         3       1      0          0     0         0        0      0        0  join 1 rack c
         0         3       1      0          0     0         0        4      0        0  write 4
       500         3       1      1          0     1         2        0      0        8  run 500
       500         3       1      1          0     1         2        0      0        8  move 1 rack d
      1000         3       1      1          0     1         2        0      0        8  run 500

    machine  state    seats  copies  partners  rack
    1        serving  1      4       2         d
    2        serving  1      4       2         b
    3        serving  1      4       2         c

    rack  machines  copies  only here
    a     0         0       0
    b     1         4       0
    c     1         4       0
    d     1         4       0


    """
  expect run_tool("", steps) == refused(stdout, "line 10: rack a has no running machines")
}

test "a machine with no rack can be given one, and stays on its side of a cut" with scenarios {
  steps = """
    join 3
    write 6
    cut 2
    move 2 rack x
    run 500
    show machines
    show racks
    heal
    run 500
    """
  stdout = """
      tick  machines  groups  fatal  temporary  peak  partners  fragile   lost   copied  step
         0         3       1      0          0     0         0        0      0        0  join 3
         0         3       1      0          0     0         0        6      0        0  write 6
         0         3       1      0          0     0         0        6      0        0  cut 2
         0         3       1      0          0     0         0        6      0        0  move 2 rack x
       500         3       1      0          0     0       0-1        6      0        4  run 500

    machine  state    seats  copies  partners  rack
    1        serving  1      4       1         -
    2        serving  1      2       0         x
    3        serving  1      4       1         -

    rack  machines  copies  only here
    x     1         2       2

      tick  machines  groups  fatal  temporary  peak  partners  fragile   lost   copied  step
       500         3       1      0          0     0       0-1        6      0        4  heal
      1000         3       1      1          0     1         2        0      0       12  run 500

    Fatal trios: 1 of 1 possible, and 1 at the peak.
    With the same blocks scattered at random: about 1.

    """
  expect run_tool("", steps) == CommandResult { stdout }
}

test "moving one of sixty machines to a seventh rack makes no copies" with scenarios {
  steps = six_racks.utf8_lossy().replace("fail rack a", "move 1 rack g")
  rows = rows_of(run_tool("--room 300", steps).stdout)
  expect rows.last_items(3).map(row => "{row.copied} {row.step}")
    == ["16800 settle", "16800 move 1 rack g", "16800 settle"]
}

test "a write forms the groups that a move has allowed, and an unknown machine can't move"
    with scenarios {
  steps = """
    join 1 rack a
    join 1 rack b
    join 1 rack c
    join 1 rack a
    write 2
    run 500
    move 4 rack d
    write 2
    run 500
    show groups
    move 5 rack d
    """
  stdout = """
      tick  machines  groups  fatal  temporary  peak  partners  fragile   lost   copied  step
         0         1       0      0          0     0         0        0      0        0  join 1 rack a
         0         2       0      0          0     0         0        0      0        0  join 1 rack b
         0         3       1      0          0     0         0        0      0        0  join 1 rack c
         0         4       2      0          0     0         0        0      0        0  join 1 rack a
         0         4       2      0          0     0         0        2      0        0  write 2
       500         4       2      2          0     2       2-3        0      0        4  run 500
       500         4       2      2          0     2       2-3        0      0        4  move 4 rack d
       500         4       4      2          0     2       2-3        2      0        4  write 2
      1000         4       4      4          0     4         3        0      0        8  run 500

    group  blocks  in place  room left
    1 2 3  1       1         0
    1 2 4  1       1         0
    1 3 4  1       1         0
    2 3 4  1       1         0


    """
  expect run_tool("--room 1", steps) == refused(stdout, "line 11: there's no machine 5")
}

test "waiting blocks are repaired as soon as a move makes room" with scenarios {
  steps = """
    join 1 rack a
    join 1 rack b
    join 1 rack c
    write 2
    run 500
    fail rack c
    join 1 rack a
    run 500
    move 4 rack c
    run 500
    show groups
    """
  stdout = """
      tick  machines  groups  fatal  temporary  peak  partners  fragile   lost   copied  step
         0         1       0      0          0     0         0        0      0        0  join 1 rack a
         0         2       0      0          0     0         0        0      0        0  join 1 rack b
         0         3       1      0          0     0         0        0      0        0  join 1 rack c
         0         3       1      0          0     0         0        2      0        0  write 2
       500         3       1      1          0     1         2        0      0        4  run 500
       500         2       0      0          0     1         1        2      0        4  fail rack c
       500         3       0      0          0     0       0-1        2      0        4  join 1 rack a
      1000         3       0      0          0     0       0-1        2      0        4  run 500
      1000         3       1      0          0     0       0-1        2      0        4  move 4 rack c
      1500         3       1      1          0     1         2        0      0        6  run 500

    group  blocks  in place  room left
    1 2 4  2       2         98

    Fatal trios: 1 of 1 possible, and 1 at the peak.
    With the same blocks scattered at random: about 1.

    """
  expect run_tool("", steps) == CommandResult { stdout }
}

test "a move leaves new groups to a rebalance, and a retiring machine can't move" with scenarios {
  steps = """
    join 1 rack a
    join 1 rack b
    join 1 rack c
    join 1 rack a
    move 4 rack d
    rebalance
    retire rack d
    move 4 rack e
    """
  stdout = """
      tick  machines  groups  fatal  temporary  peak  partners  fragile   lost   copied  step
         0         1       0      0          0     0         0        0      0        0  join 1 rack a
         0         2       0      0          0     0         0        0      0        0  join 1 rack b
         0         3       1      0          0     0         0        0      0        0  join 1 rack c
         0         4       2      0          0     0         0        0      0        0  join 1 rack a
         0         4       2      0          0     0         0        0      0        0  move 4 rack d
         0         4       4      0          0     0         0        0      0        0  rebalance
         0         4       1      0          0     0         0        0      0        0  retire rack d

    """
  expect run_tool("--seats 3", steps)
    == refused(stdout, "line 8: machine 4 has already been told to retire")
}

test "a move that can't be made says why, and prints no row" with scenarios {
  (steps, message) = each(
    ("fail 1\nmove 1 rack a", "machine 1 has already failed"),
    ("retire 1\nmove 1 rack a", "machine 1 has already been told to retire"),
    ("run 1\nmove 1 rack c", "group 1 2 3 would have two machines in rack c"),
    (
      "retire 3\nmove 1 rack c",
      "a block that machines 1 2 3 hold or failed with would be in only two racks",
    ),
  )
  script = "join 1 rack a\njoin 1 rack b\njoin 1 rack c\nwrite 1\nsettle\n{steps}\n"
  result = run_tool("", script)
  expect result.exit_code == 2 and result.stderr == "copysets: line 7: {message}\n"
  expect rows_of(result.stdout).size == 6
}

test "a move that old news makes unsafe can be made after a heal and a settle" with scenarios {
  steps = """
    join 1 rack a
    join 1 rack b
    join 1 rack c
    write 1
    settle
    retire 3
    join 1 rack d
    run 6
    cut 1 2 3 4
    retire 2
    """
  expect run_tool(quiet_network, "{steps}\nmove 4 rack b\n").stderr
    == "copysets: line 11: a machine acting on old news could leave a block in two racks; "
      + "heal any cut, and settle first\n"
  expect run_tool(quiet_network, "{steps}\nheal\njoin 1\nsettle\nmove 4 rack b\n").exit_code == 0
}

test "a move is refused while cut-off machines could act on old news" with scenarios {
  steps = """
    join 1 rack a
    join 1 rack b
    join 1 rack c
    write 1
    run 500
    retire 3
    join 1 rack d
    run 6
    cut 1 2 3 4
    retire 2
    move 4 rack b
    """
  stdout = """
      tick  machines  groups  fatal  temporary  peak  partners  fragile   lost   copied  step
         0         1       0      0          0     0         0        0      0        0  join 1 rack a
         0         2       0      0          0     0         0        0      0        0  join 1 rack b
         0         3       1      0          0     0         0        0      0        0  join 1 rack c
         0         3       1      0          0     0         0        1      0        0  write 1
       500         3       1      1          0     1         2        0      0        2  run 500
       500         3       0      1          1     1         2        0      0        2  retire 3
       500         4       1      1          1     1       0-2        0      0        2  join 1 rack d
       506         4       1      1          1     1       0-2        0      0        2  run 6
       506         4       1      1          1     1       0-2        0      0        2  cut 1 2 3 4
       506         4       0      1          1     1       0-2        0      0        2  retire 2

    """
  reason =
    "a machine acting on old news could leave a block in two racks; heal any cut, and settle first"
  expect run_tool(quiet_network, steps) == refused(stdout, "line 11: {reason}")
}

test "a move that would crowd even an empty group is refused, with no heading after a listing"
    with scenarios {
  steps = """
    join 1 rack a
    join 1 rack b
    join 1 rack c
    show groups
    move 1 rack c
    """
  stdout = """
      tick  machines  groups  fatal  temporary  peak  partners  fragile   lost   copied  step
         0         1       0      0          0     0         0        0      0        0  join 1 rack a
         0         2       0      0          0     0         0        0      0        0  join 1 rack b
         0         3       1      0          0     0         0        0      0        0  join 1 rack c

    group  blocks  in place  room left
    1 2 3  0       0         100


    """
  expect run_tool("", steps)
    == refused(stdout, "line 5: group 1 2 3 would have two machines in rack c")
}
