// The lines that end a run.
import server/scenarios { CommandResult }
import ../main { quiet_network, row_for, rows_of, run_tool }

test "an empty script reports an empty cluster" with scenarios {
  expect run_tool("")
    == CommandResult { stdout: "Fatal trios: 0 of 0 possible, and 0 at the peak.\n" }
}

test "the summary tells of blocks that are fragile, lost, or have nowhere to go" with scenarios {
  result = run_tool("--seats 1 --room 5", "join 6\nwrite 10\nsettle\nfail 1 2 3 4\n")
  expect result.exit_code == 0
  expect result.stdout.lines().last_items(4).join("\n") == """
    Fatal trios: 0 of 0 possible, and 2 at the peak.
    Fragile blocks, with one or two copies: 5 of 10.
    Blocks waiting for a group with room: 5. Join more machines.
    Blocks lost: 5 of 10.
    """
}

test "the summary tells of blocks that have just one copy" with scenarios {
  expect run_tool("", "join 3\nwrite 100\n").stdout.lines().last_items(2).join("\n") == """
    Fatal trios: 0 of 1 possible, and 0 at the peak.
    Fragile blocks, with one or two copies: 100 of 100.
    """
}

test "fragile blocks are counted out of all that were written, after the line on scattering"
    with scenarios {
  steps = """
    join 3
    write 4
    run 500
    write 3
    """
  stdout = """
      tick  machines  groups  fatal  temporary  peak  partners  fragile   lost   copied  step
         0         3       1      0          0     0         0        0      0        0  join 3
         0         3       1      0          0     0         0        4      0        0  write 4
       500         3       1      1          0     1         2        0      0        8  run 500
       500         3       1      1          0     1         2        3      0        8  write 3

    Fatal trios: 1 of 1 possible, and 1 at the peak.
    With the same blocks scattered at random: about 1.
    Fragile blocks, with one or two copies: 3 of 7.

    """
  expect run_tool("", steps) == CommandResult { stdout }
}

test "one lost block shows in its column and in the summary" with scenarios {
  stdout = run_tool("", "join 3\nwrite 1\nsettle\nfail 1 2 3\n").stdout
  expect row_for("fail 1 2 3", stdout)?.lost == 1 and stdout.ends_with("Blocks lost: 1 of 1.\n")
}

test "a block that's lost to a late confirmation isn't said to be waiting" with scenarios {
  // The last confirmation is in the mail when the whole new group fails, and the last old copy
  // goes.
  steps = "join 6\nwrite 1\nsettle\nretire 1 2 3\nrun 16\nfail 4 5 6\nsettle\n"
  stdout = run_tool("--seats 1 {quiet_network}", steps).stdout
  expect rows_of(stdout).last_items(2).map(row => (row.fragile, row.lost)) == [(1, 0), (0, 1)]
  expect stdout.ends_with("at the peak.\nBlocks lost: 1 of 1.\n")
}

test "another rack is advised just when three or more machines serve in fewer than three racks"
    with scenarios {
  (steps, waiting, lacks_racks) = each(
    ("fail 5", 4, true),
    ("retire 5", 4, true),
    ("fail 1 5", 4, true),
    ("fail 3 4 5\njoin 1 rack a", 4, true),
    ("fail 3 4", 4, true),
    ("fail 1", 2, false),
    ("fail 1 2 3", 4, false),
    ("retire 1 2 3 4 5", 4, false),
  )
  script = "join 2 rack a\njoin 2 rack b\njoin 1\nwrite 4\nsettle\n{steps}\n"
  summary = run_tool("--room 1", script).stdout
  refusal = run_tool("--room 1", "{script}write 1\n").stderr
  if lacks_racks {
    expect summary.ends_with("room: {waiting}. Join machines in another rack.\n")
    expect refusal.ends_with("room for 0 more blocks; join machines in another rack\n")
  } else {
    expect summary.ends_with("room: {waiting}. Join more machines.\n")
    expect refusal.ends_with("room for 0 more blocks; join more machines or raise --room\n")
  }
}
