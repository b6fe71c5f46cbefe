// Steps that can't be carried out. Those about a move's rules are in moves.tests.
import server/scenarios { CommandResult }
import ../main { refused, rows_of, run_tool }

test "a step that can't be done says why" with scenarios {
  (steps, exit_code, message) = each(
    (
      "write 101",
      2,
      "line 2: there's room for 100 more blocks; join more machines or raise --room",
    ),
    ("fail 4", 2, "line 2: there's no machine 4"),
    ("fail 1\ncut 1", 2, "line 3: machine 1 has already failed"),
    ("retire 1\nretire 1", 2, "line 3: machine 1 has already been told to retire"),
    ("cut 1\nsettle", 1, "line 3: not settled after 50 ticks; heal any cut, or raise --patience"),
  )
  result = run_tool("--patience 50", "join 3\n{steps}\n")
  expect Int(result.exit_code) == exit_code and result.stderr == "copysets: {message}\n"
}

test "a refused step gets no heading, with racks or without" with scenarios {
  expect run_tool("", "join 3\nshow groups\nfail 4\n").stdout.ends_with(" 100\n\n")
  expect run_tool("", "join 3 rack a\nshow trios\nfail 4\n").stdout.ends_with("kind\n\n")
  expect run_tool("", each("cut rack a\n", "cut 1\n")).stdout == ""
}

test "a write to two racks is refused" with scenarios {
  steps = "join 5 rack a\njoin 5 rack b\nwrite 1\n"
  stdout = """
      tick  machines  groups  fatal  temporary  peak  partners  fragile   lost   copied  step
         0         5       0      0          0     0         0        0      0        0  join 5 rack a
         0        10       0      0          0     0         0        0      0        0  join 5 rack b

    """
  expect run_tool("", steps)
    == refused(stdout, "line 3: there's room for 0 more blocks; join machines in another rack")
}

test "a settle gives up after just as many ticks as it's allowed" with scenarios {
  result = run_tool("--patience 7 --loss 100", "join 3\nsettle\nrun 1\n")
  expect result.exit_code == 1 and rows_of(result.stdout).map(row => row.tick) == [0, 7]
}

test "a settle gives up with nothing to copy, if a cut keeps a machine from the news"
    with scenarios {
  steps = """
    join 3
    write 2
    run 500
    cut 1
    settle
    move 1 rack a
    settle
    heal
    """
  stdout = """
      tick  machines  groups  fatal  temporary  peak  partners  fragile   lost   copied  step
         0         3       1      0          0     0         0        0      0        0  join 3
         0         3       1      0          0     0         0        2      0        0  write 2
       500         3       1      1          0     1         2        0      0        4  run 500
       500         3       1      1          0     1         2        0      0        4  cut 1
       500         3       1      1          0     1         2        0      0        4  settle
       500         3       1      1          0     1         2        0      0        4  move 1 rack a
       540         3       1      1          0     1         2        0      0        4  settle

    """
  stderr = "copysets: line 7: not settled after 40 ticks; heal any cut, or raise --patience\n"
  expect run_tool("--patience 40", steps) == CommandResult { exit_code: 1, stdout, stderr }
}
