// Runs the real main on a simulated machine. The tests here are of its options and its input, and
// those in end_to_end/ use the same helpers, with a file for each subject.
import server/scenarios { CommandResult, run_command }

const tour: [u8] = embed "../examples/tour.txt"
pub const tour_output: [u8] = embed "../examples/tour.out"
pub const six_racks: [u8] = embed "../examples/racks.txt"

pub const quiet_network = "--loss 0 --repeats 0 --delay 1"

// Runs the command once, on a machine that has these files.
pub fn run_tool(
  arguments: Str,
  input: [u8] = [],
  files: [(Str, [u8])] = [("tour", tour)],
) -> CommandResult {
  var outcome = CommandResult {}
  scenarios.run(main, autostart: false, files: files, () => {
    outcome = run_command(arguments, input)
  })

  outcome
}

// A run that printed `stdout`, and then stopped at a mistake.
pub fn refused(stdout: Str, message: Str) -> CommandResult {
  CommandResult { exit_code: 2, stdout, stderr: "copysets: {message}\n" }
}

// A row of the table, by the names in its heading.
pub data Row {
  tick: Int,
  machines: Int,
  groups: Int,
  fatal: Int,
  temporary: Int,
  peak: Int,
  partners: Text,
  fragile: Int,
  lost: Int,
  copied: Int,
  step: Text,
}

// Returns none for a line that isn't a row of the table.
fn parse_row(line: Str) -> Row? {
  words = line.words().list()
  [tick, machines, groups, fatal, temporary, peak, partners, fragile, lost, copied, _, ..] =
    words else return none
  Row {
    tick: try tick.to_int(),
    machines: try machines.to_int(),
    groups: try groups.to_int(),
    fatal: try fatal.to_int(),
    temporary: try temporary.to_int(),
    peak: try peak.to_int(),
    partners,
    fragile: try fragile.to_int(),
    lost: try lost.to_int(),
    copied: try copied.to_int(),
    step: words[10..].join(" "),
  }
}

pub fn rows_of(stdout: Str) -> List<Row> { stdout.lines().filter_map(parse_row) }

pub fn row_for(step: Str, stdout: Str) -> Row? {
  copy rows_of(stdout).first_where(row => row.step == step)
}

test "the tour prints the same from a file or a pipe, until the seed changes" with scenarios {
  expected = CommandResult { stdout: tour_output.utf8_lossy() }
  expect run_tool("tour") == expected
  expect run_tool("", tour) == expected
  expect run_tool("tour --seed 2").stdout != expected.stdout
}

test "each option reaches the simulation" with scenarios {
  option = each("--seats 3", "--room 90", "--rate 3", "--loss 11", "--repeats 6", "--delay 4")
  result = run_tool("tour {option}")
  expect result.exit_code == 0 and result.stdout != tour_output.utf8_lossy()
}

test "the help and the list of commands have move" with scenarios {
  expect run_tool("--help").stdout.contains("move M rack NAME")
  expect run_tool("", "carry 1\n").stderr.contains("retire, move, rebalance")
}

test "a mistake in the script or the options, or a missing script, stops it before it starts"
    with scenarios {
  expect run_tool("", "join 3\n\nwrite many\n")
    == refused("", "line 3: expected one number, from 1 to 4294967295")

  expect run_tool("absent") == refused("", "\"absent\": no such file or folder")
  expect run_tool(each("--loss 101", "--seats 0", "--room 0", "--delay 0", "--rate 0")).exit_code
    == 2
}

test "a rack that's named twice stops the script before it starts" with scenarios {
  steps = "join 3 rack a\nfail rack a a\n"
  expect run_tool("", steps)
    == refused("", "line 2: expected the names of one or more different racks")
}

test "a malformed move stops the script before it starts" with scenarios {
  expect run_tool("", "join 3\nmove 1 2 rack a\n") == refused(
    "",
    "line 2: expected the number of one machine, the word rack, and the name of one rack",
  )
}

test "a script in a file may have comments, tabs, blank lines, CR LF and no last line break"
    with scenarios {
  steps = "# Swap a machine.\r\njoin 3\r\n\r\n  write\t5   # five blocks\r\nrun 500\r\n"
    + "retire 3\r\njoin 1\r\nshow trios\r\nrun 500\r\nshow trios"
  stdout = """
      tick  machines  groups  fatal  temporary  peak  partners  fragile   lost   copied  step
         0         3       1      0          0     0         0        0      0        0  join 3
         0         3       1      0          0     0         0        5      0        0  write 5
       500         3       1      1          0     1         2        0      0       10  run 500
       500         3       0      1          1     1         2        0      0       10  retire 3
       500         4       1      1          1     1       0-2        0      0       10  join 1

    fatal trio  blocks  kind
    1 2 3       5       temporary

      tick  machines  groups  fatal  temporary  peak  partners  fragile   lost   copied  step
      1000         3       1      1          0     2         2        0      0       15  run 500

    fatal trio  blocks  kind
    1 2 4       5       group

    Fatal trios: 1 of 1 possible, and 2 at the peak.
    With the same blocks scattered at random: about 1.

    """
  expect run_tool("plans/swap.txt", files: [("plans/swap.txt", steps)]) == CommandResult { stdout }
}

test "an option that's out of range is named, and nothing is printed" with scenarios {
  result = run_tool("--loss 101", "join 3\n")
  expect result.exit_code == 2 and result.stdout == "" and result.stderr.contains("loss")
}
