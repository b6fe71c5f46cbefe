// How long a failed machine's copies count when a move is judged.
import server/scenarios { CommandResult }
import ../main { refused, rows_of, run_tool, six_racks }

// Machine 3 fails, and its blocks are restored on machine 4.
const restored = """
  join 1 rack a
  join 1 rack b
  join 1 rack x
  write 4
  run 500
  fail 3
  join 1 rack c
  run 500
  """

const restored_rows = """
    tick  machines  groups  fatal  temporary  peak  partners  fragile   lost   copied  step
       0         1       0      0          0     0         0        0      0        0  join 1 rack a
       0         2       0      0          0     0         0        0      0        0  join 1 rack b
       0         3       1      0          0     0         0        0      0        0  join 1 rack x
       0         3       1      0          0     0         0        4      0        0  write 4
     500         3       1      1          0     1         2        0      0        8  run 500
     500         2       0      0          0     1         1        4      0        8  fail 3
     500         3       1      0          0     0       0-1        4      0        8  join 1 rack c
    1000         3       1      1          0     1         2        0      0       12  run 500
  """

test "a failure lets no unsafe move through once its blocks have been restored" with scenarios {
  retired = "  1000         3       0      1          1     1         2        0      0       12  retire 4\n"
  joined = "  1000         4       1      1          1     1       0-2        0      0       12  join 1 rack d\n"
  failed =
    "  1000         2       0      0          0     1         1        4      0       12  fail 4\n"
  (steps, rows) = each(
    ("retire 4\nmove 1 rack b", retired),
    ("retire 4\njoin 1 rack d\nmove 1 rack c", retired + joined),
    ("fail 4\nmove 1 rack c", failed),
  )
  reason = "a block that machines 1 2 4 hold or failed with would be in only two racks"
  expect run_tool("", "{restored}\n{steps}\n")
    == refused("{restored_rows}\n{rows}", "line {8 + steps.lines().size}: {reason}")
}

test "a machine can move into the rack of a failure once its blocks have been restored"
    with scenarios {
  rows = """
      1000         3       0      1          1     1         2        0      0       12  retire 4
      1000         3       0      1          1     1         2        0      0       12  move 1 rack x
      1000         1       0      0          0     1         0        4      0       12  fail rack x b

    Fatal trios: 0 of 0 possible, and 1 at the peak.
    Fragile blocks, with one or two copies: 4 of 4.
    Blocks waiting for a group with room: 4. Join more machines.

    """
  expect run_tool("", "{restored}\nretire 4\nmove 1 rack x\nfail rack x b\n")
    == CommandResult { stdout: "{restored_rows}\n{rows}" }
}

test "a block that's restored in a settle refuses a move, just as in a run" with scenarios {
  steps = restored.replace("write 4", "write 100").replace("run 500", "settle")
  result = run_tool("", "{steps}\nretire 4\nmove 1 rack b\nfail rack b c\n")
  expect result.exit_code == 2 and result.stderr.starts_with("copysets: line 10: a block that")
}

test "a failed rack lets no unsafe move through once it's restored, with no block waiting"
    with scenarios {
  steps = six_racks.utf8_lossy() + "retire 46\nmove 58 rack e\nfail rack e b\nsettle\n"
  result = run_tool("--room 300", steps)
  expect result.exit_code == 2 and rows_of(result.stdout).last()?.step == "retire 46"
  expect result.stderr.ends_with(
    "machines 11 46 58 hold or failed with would be in only two racks\n"
  )
}

// The blocks have four holders when machine 4 fails, so they never leave three racks.
const fourth_fails = """
  join 1 rack a
  join 1 rack b
  join 1 rack c
  write 4
  run 500
  cut 3
  retire 3
  join 1 rack d
  run 500
  fail 4
  """

const fourth_fails_rows = """
    tick  machines  groups  fatal  temporary  peak  partners  fragile   lost   copied  step
       0         1       0      0          0     0         0        0      0        0  join 1 rack a
       0         2       0      0          0     0         0        0      0        0  join 1 rack b
       0         3       1      0          0     0         0        0      0        0  join 1 rack c
       0         3       1      0          0     0         0        4      0        0  write 4
     500         3       1      1          0     1         2        0      0        8  run 500
     500         3       1      1          0     1         2        0      0        8  cut 3
     500         3       0      1          1     1         2        0      0        8  retire 3
     500         4       1      1          1     1       0-2        0      0        8  join 1 rack d
    1000         4       1      0          0     1         3        0      0       12  run 500
    1000         3       0      1          1     1         2        0      0       12  fail 4
  """

test "a failed copy counts until a run ends, even if its block never left three racks"
    with scenarios {
  rows = """
      1000         3       0      1          1     1         2        0      0       12  move 1 rack b
      1000         1       0      0          0     1         0        4      0       12  fail rack b

    Fatal trios: 0 of 0 possible, and 1 at the peak.
    Fragile blocks, with one or two copies: 4 of 4.
    Blocks waiting for a group with room: 4. Join more machines.

    """
  expect run_tool("", "{fourth_fails}\nmove 1 rack b\nfail rack b\n")
    == CommandResult { stdout: "{fourth_fails_rows}\n{rows}" }
}

test "one tick ends a failed copy's count if its block never left three racks, and a move is refused"
    with scenarios {
  row =
    "  1001         3       0      1          1     1         2        0      0       12  run 1\n"
  expect run_tool("", "{fourth_fails}\nrun 1\nmove 1 rack b\n") == refused(
    "{fourth_fails_rows}\n{row}",
    "line 12: a block that machines 1 2 3 hold or failed with would be in only two racks",
  )
}
