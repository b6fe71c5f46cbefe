// Where a block starts when machines are cut off.
import server/scenarios { CommandResult }
import ../main { Row, row_for, run_tool }

test "a rack that was cut off before a write takes none of it when it fails" with scenarios {
  steps = """
    join 1 rack a
    join 1 rack b
    join 1 rack c
    cut rack a
    write 100
    run 10000
    fail rack a
    """
  expect row_for("fail rack a", run_tool("", steps).stdout)
    is some(Row { fragile: 100, lost: 0, .. })
}

test "a block that would start on a cut-off machine starts on its group's lowest other one"
    with scenarios {
  steps = """
    join 1 rack a
    join 1 rack b
    join 1 rack c
    cut rack c
    write 6
    show racks
    run 500
    fail rack c
    """
  stdout = """
      tick  machines  groups  fatal  temporary  peak  partners  fragile   lost   copied  step
         0         1       0      0          0     0         0        0      0        0  join 1 rack a
         0         2       0      0          0     0         0        0      0        0  join 1 rack b
         0         3       1      0          0     0         0        0      0        0  join 1 rack c
         0         3       1      0          0     0         0        0      0        0  cut rack c
         0         3       1      0          0     0         0        6      0        0  write 6

    rack  machines  copies  only here
    a     1         4       4
    b     1         2       2
    c     1         0       0

      tick  machines  groups  fatal  temporary  peak  partners  fragile   lost   copied  step
       500         3       1      0          0     0       0-1        6      0        6  run 500
       500         2       0      0          0     0         1        6      0        6  fail rack c

    Fatal trios: 0 of 0 possible, and 0 at the peak.
    Fragile blocks, with one or two copies: 6 of 6.
    Blocks waiting for a group with room: 6. Join more machines.

    """
  expect run_tool("", steps) == CommandResult { stdout }
}

test "a block whose whole group is cut off starts where it would have" with scenarios {
  steps = """
    join 3
    cut 1 2 3
    write 6
    fail 3
    """
  stdout = """
      tick  machines  groups  fatal  temporary  peak  partners  fragile   lost   copied  step
         0         3       1      0          0     0         0        0      0        0  join 3
         0         3       1      0          0     0         0        0      0        0  cut 1 2 3
         0         3       1      0          0     0         0        6      0        0  write 6
         0         2       0      0          0     0         0        2      4        0  fail 3

    Fatal trios: 0 of 0 possible, and 0 at the peak.
    Fragile blocks, with one or two copies: 2 of 6.
    Blocks waiting for a group with room: 2. Join more machines.
    Blocks lost: 4 of 6.

    """
  expect run_tool("", steps) == CommandResult { stdout }
}
