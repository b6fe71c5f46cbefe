// copysets [SCRIPT]
//
// Exits with 1 if the cluster didn't settle in time, and with 2 for a mistake in the options or the
// script.
import cli
import io
import system
import ./cluster { Refusal, Settings }
import ./layout { Policy }
import ./network { Faults, Percent }
import ./node { Positive }
import ./script { BadLine, Step }
import ./session { Refused, Unsettled }

// Simulates storage nodes that keep their copies in a few groups of three, and counts the trios
// whose failure would destroy data. Reads standard input if there's no SCRIPT. Its commands are
// join N [rack NAME], write N, fail M..., retire M..., move M rack NAME, rebalance, cut M...,
// heal, run N, settle, fail|retire|cut rack NAME..., and show groups|machines|racks|trios.
data Options {
  script: cli.File?,
  seats: Positive = 2,           // how many groups each machine should sit in
  room: Positive = 100,          // how many blocks a group can hold
  rate: Positive = 2,            // how many blocks a machine can offer in a tick
  loss: Percent = 10,            // the percentage of packets that are lost
  repeats: Percent = 5,          // the percentage of packets that are sent twice
  delay: Positive = 3,           // the most ticks that a packet takes
  seed: u64 = 1,                 // the same seed gives the same run
  patience: Positive = 100_000,  // the most ticks that one settle may take
  watch: Bool,                   // also print a row for each tick that changes the risk
}

Options is cli.Cli { script as "SCRIPT" }

fn Options.settings(self) -> Settings {
  Settings {
    policy: Policy { seats: @seats, room: @room },
    faults: Faults { loss: @loss, repeats: @repeats, delay: @delay },
    rate: @rate,
    seed: @seed,
  }
}

// The whole script is read first, so that a slip near its end doesn't waste a long run.
fn read_script(file: cli.File?) -> List<Step> {
  var steps = List<Step>(), line = 0
  io.reader_or_stdin(file?.path()).each_line(bytes => {
    line += 1
    if script.parse_line(bytes, line) is some(step) { steps.push(step) }
  })

  steps
}

fn explain(refusal: Refusal) -> Text {
  match refusal {
    :no_room(spare) => "there's room for {spare} more blocks; join more machines or raise --room"
    :too_few_racks => "there's room for 0 more blocks; join machines in another rack"
    :unknown(machine) => "there's no machine {machine}"
    :has_failed(machine) => "machine {machine} has already failed"
    :has_left(machine) => "machine {machine} has already been told to retire"
    :unknown_rack(name) => "there's no rack {name}"
    :none_running(name) => "rack {name} has no running machines"
    :none_serving(name) => "rack {name} has no serving machines"
    :crowds_group(group, rack) => "group {group} would have two machines in rack {rack}"
    :crowds_block(keepers) => {
      machines = keepers.map(machine => "{machine}").join(" ")
      "a block that machines {machines} hold or failed with would be in only two racks"
    }
    :old_news => "a machine acting on old news could leave a block in two racks; heal any cut, and settle first"
  }
}

fn stop(exit_code: u8, line: Int, message: Str) -> u8 {
  io.report(exit_code, "copysets: line {line}: {system.unquoted_line(message)}")
}

fn main() -> u8 {
  options = cli.read<Options>("copysets") catch e { return cli.report(e) }
  session.run(
    options.settings(),
    options.patience,
    options.watch,
    read_script(options.script),
  ) catch e {
    return match e {
      io.Error(reason) => io.report(2, "copysets: {reason}")
      BadLine(bad) => stop(2, bad.line, bad.mistake.message)
      Refused(refused) => stop(2, refused.line, explain(refused.refusal))
      Unsettled(late) => stop(
        1,
        late.line,
        "not settled after {options.patience} ticks; heal any cut, or raise --patience",
      )
    }
  }

  0
}
