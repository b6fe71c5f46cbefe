// How joins, writes and repairs place blocks.
import server/scenarios { CommandResult }
import ../main { Row, quiet_network, refused, rows_of, run_tool }

test "a rebalance wins back the partners that a repair cost" with scenarios {
  steps = "join 10\nwrite 70\nsettle\nfail 1\nsettle\nrebalance\nsettle\n"
  settles = rows_of(run_tool("", steps).stdout).filter(row => row.step == "settle")
  expect settles is [_, after_repair, after_rebalance]
    and after_repair.groups < 6
    and after_rebalance is Row { machines: 9, groups: 6, fatal: 6, temporary: 0, .. }
}

test "a join evens the groups that it forms for waiting blocks, and an unknown machine can't fail"
    with scenarios {
  steps = """
    join 6
    write 20
    retire 1
    join 5
    show machines
    fail 12
    """
  stdout = """
      tick  machines  groups  fatal  temporary  peak  partners  fragile   lost   copied  step
         0         6       2      0          0     0         0        0      0        0  join 6
         0         6      20      0          0     0         0       20      0        0  write 20
         0         6      10      0          0     0         0       20      0        0  retire 1
         0        11      20      0          0     0         0       20      0        0  join 5

    machine  state     seats  copies  partners
    1        retiring  0      5       0
    2        serving   6      1       0
    3        serving   6      3       0
    4        serving   6      2       0
    5        serving   6      6       0
    6        serving   6      3       0
    7        serving   6      0       0
    8        serving   6      0       0
    9        serving   6      0       0
    10       serving   6      0       0
    11       serving   6      0       0


    """
  expect run_tool("--seats 1 --room 1", steps) == refused(stdout, "line 6: there's no machine 12")
}

test "a survivor takes the room of a block that's lost in the mail" with scenarios {
  // One group is left, with room for two of the three blocks. Two of them are only in the mail at
  // the failure, and one of those is never saved.
  steps = "join 5\nwrite 3\nrun 7\nfail 2 3\nsettle\nshow groups\n"
  stdout = run_tool("--room 2 {quiet_network}", steps).stdout
  expect rows_of(stdout).last_items(2).map(row => (row.fragile, row.lost)) == [(1, 2), (0, 1)]
  expect stdout.contains("1 4 5  2       2         0") and not stdout.contains("waiting")
}

test "a repair takes its new member from the rack that lost one" with scenarios {
  steps = """
    join 2 rack a
    join 2 rack b
    join 2 rack c
    write 8
    run 500
    fail 5
    run 500
    show racks
    """
  stdout = """
      tick  machines  groups  fatal  temporary  peak  partners  fragile   lost   copied  step
         0         2       0      0          0     0         0        0      0        0  join 2 rack a
         0         4       0      0          0     0         0        0      0        0  join 2 rack b
         0         6       2      0          0     0         0        0      0        0  join 2 rack c
         0         6       2      0          0     0         0        8      0        0  write 8
       500         6       2      2          0     2         2        0      0       16  run 500
       500         5       2      1          0     2       1-2        4      0       16  fail 5
      1000         5       2      2          0     2       2-4        0      0       20  run 500

    rack  machines  copies  only here
    a     2         8       0
    b     2         8       0
    c     1         8       0

    Fatal trios: 2 of 10 possible, and 2 at the peak.
    With the same blocks scattered at random: about 6.

    """
  expect run_tool("--seats 1 --room 4", steps) == CommandResult { stdout }
}

test "a waiting block gets a group when an emptied rack is filled again" with scenarios {
  steps = """
    join 1 rack a
    join 1 rack b
    join 1 rack c
    write 1
    run 500
    fail rack c
    join 1 rack a
    run 500
    join 1 rack c
    run 500
    show groups
    show machines
    """
  stdout = """
      tick  machines  groups  fatal  temporary  peak  partners  fragile   lost   copied  step
         0         1       0      0          0     0         0        0      0        0  join 1 rack a
         0         2       0      0          0     0         0        0      0        0  join 1 rack b
         0         3       1      0          0     0         0        0      0        0  join 1 rack c
         0         3       1      0          0     0         0        1      0        0  write 1
       500         3       1      1          0     1         2        0      0        2  run 500
       500         2       0      0          0     1         1        1      0        2  fail rack c
       500         3       0      0          0     0       0-1        1      0        2  join 1 rack a
      1000         3       0      0          0     0       0-1        1      0        2  run 500
      1000         4       2      0          0     0       0-1        1      0        2  join 1 rack c
      1500         4       2      1          0     1       0-2        0      0        3  run 500

    group  blocks  in place  room left
    1 2 5  1       1         99
    2 4 5  0       0         100

    machine  state    seats  copies  partners  rack
    1        serving  1      1       2         a
    2        serving  2      1       2         b
    3        failed   0      0       0         c
    4        serving  1      0       0         a
    5        serving  2      1       2         c

    Fatal trios: 1 of 4 possible, and 1 at the peak.
    With the same blocks scattered at random: about 1.

    """
  expect run_tool("", steps) == CommandResult { stdout }
}

test "machines with no rack are racks of their own, and a write beyond the allowed trios is refused"
    with scenarios {
  steps = """
    show racks
    join 2 rack us-1a
    join 2
    write 6
    run 500
    show groups
    show machines
    show racks
    write 1
    """
  stdout = """
    rack  machines  copies  only here

      tick  machines  groups  fatal  temporary  peak  partners  fragile   lost   copied  step
         0         2       0      0          0     0         0        0      0        0  join 2 rack us-1a
         0         4       2      0          0     0         0        0      0        0  join 2
         0         4       2      0          0     0         0        6      0        0  write 6
       500         4       2      2          0     2       2-3        0      0       12  run 500

    group  blocks  in place  room left
    1 3 4  3       3         0
    2 3 4  3       3         0

    machine  state    seats  copies  partners  rack
    1        serving  1      3       2         us-1a
    2        serving  1      3       2         us-1a
    3        serving  2      6       3         -
    4        serving  2      6       3         -

    rack   machines  copies  only here
    us-1a  2         6       0


    """
  expect run_tool("--room 3", steps)
    == refused(stdout, "line 9: there's room for 0 more blocks; join more machines or raise --room")
}
