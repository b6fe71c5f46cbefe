// These tests run the real main on a simulated machine.
import server/scenarios { CommandResult, run_command }

const tour: [u8] = embed "../examples/tour.txt"
const tour_output: [u8] = embed "../examples/tour.out"

fn with_tool(scene: fn()) {
  scenarios.run(main, autostart: false, files: [("tour", tour)], scene)
}

test "the tour prints the same from a file or a pipe, until the seed changes" with scenarios {
  with_tool(() => {
    expected = CommandResult { stdout: tour_output.utf8_lossy() }
    expect run_command("tour") == expected
    expect run_command("", input: tour) == expected
    expect run_command("tour --seed 2").stdout != expected.stdout
  })
}

test "the summary tells of blocks that are lost, or have nowhere to go" with scenarios {
  with_tool(() => {
    result = run_command("--seats 1 --room 5", input: "join 6\nwrite 10\nsettle\nfail 1 2 3 4\n")
    expect result.exit_code == 0
    expect result.stdout.lines().last_items(3).join("\n") == """
      Fatal trios: 0 of 0 possible, and 2 at the peak.
      Blocks waiting for a group with room: 5. Join more machines.
      Blocks lost: 5 of 10.
      """
  })
}

test "an empty script reports an empty cluster" with scenarios {
  with_tool(() => {
    expect run_command("")
      == CommandResult { stdout: "Fatal trios: 0 of 0 possible, and 0 at the peak.\n" }
  })
}

test "a mistake anywhere in the script stops it before it starts" with scenarios {
  with_tool(() => {
    expect run_command("", input: "join 3\n\nwrite many\n") == CommandResult {
      exit_code: 2,
      stderr: "copysets: line 3: expected one number, from 1 to 4294967295\n",
    }

    expect run_command("absent")
      == CommandResult { exit_code: 2, stderr: "copysets: \"absent\": no such file or folder\n" }
    expect run_command(
      each("--loss 101", "--seats 0", "--room 0", "--delay 0", "--rate 0")
    ).exit_code == 2
  })
}

test "a step that can't be done says why" with scenarios {
  (steps, exit_code, message) = each(
    (
      "write 101",
      2,
      "line 2: there's room for 100 more blocks; join more machines or raise --room",
    ),
    ("fail 4", 2, "line 2: there's no machine 4"),
    ("fail 1\ncut 1", 2, "line 3: machine 1 has already failed"),
    ("retire 1\nretire 1", 2, "line 3: machine 1 has already been told to retire"),
    ("cut 1\nsettle", 1, "line 3: not settled after 50 ticks; heal any cut, or raise --patience"),
  )
  with_tool(() => {
    result = run_command("--patience 50", input: "join 3\n{steps}\n")
    expect Int(result.exit_code) == exit_code and result.stderr == "copysets: {message}\n"
  })
}

const quiet_network = "--loss 0 --repeats 0 --delay 1"

test "the listings show a move that's stuck halfway" with scenarios {
  // Machines 4 and 5 have to move their block to the group 1 2 3, but can only reach machine 1.
  steps =
    "join 6\nwrite 2\nsettle\ncut 2 3\nfail 6\nrun 50\nshow trios\nshow groups\nshow machines\n"
  with_tool(() => {
    expect run_command("--seats 1 --room 4 {quiet_network}", input: steps).stdout.contains("""
      run 50

      fatal trio  blocks  kind
      1 2 3       1       group
      1 4 5       1       temporary

      group  blocks  in place  room left
      1 2 3  2       1         2

      machine  state    seats  copies  partners
      1        serving  1      2       4
      2        serving  1      1       2
      3        serving  1      1       2
      4        serving  0      1       2
      5        serving  0      1       2
      6        failed   0      0       0

      Fatal trios: 2 of 10 possible, and 2 at the peak.
      """)
  })
}

test "a machine is retiring until it has handed over its copies" with scenarios {
  with_tool(() => {
    steps = "join 4\nwrite 9\nsettle\nretire 1\nshow machines\nsettle\nshow machines\n"
    lines = run_command("", input: steps).stdout
      .lines()
      .filter(line => line.starts_with("1 "))
      .map(line => copy line)
    expect lines.map(line => line.words().list()[1]) == ["retiring", "retired"]
  })
}

test "watching adds rows, and changes no others" with scenarios {
  with_tool(() => {
    watched = run_command("tour --watch").stdout
    expect watched.lines().count(line => line.ends_with("...")) > 100
    expect watched.lines().filter(line => not line.ends_with("..."))
      == tour_output.utf8_lossy().lines()
  })
}
