// Carries out a script's steps on a cluster, and prints a row for each.
import ./cluster { Cluster, Refusal, Settings }
import ./report { Risk }
import ./script { Command, Step }

pub data Refused { line: Int, refusal: Refusal }
pub data Unsettled { line: Int }

type Session {
  cluster: Cluster,
  patience: u32,
  is_watching: Bool,
  // Whether the last line printed was a row, so that the next needs no heading.
  is_in_table: Bool = false,
}
  // The peak never falls within a step.
  claim every method { @cluster.peak >= old @cluster.peak }
  claim @cluster.keeps_room_for_survivors()

// `patience` is the most ticks that one `settle` may take. `is_watching` adds a row for each tick
// that changes the risk.
pub fn run(settings: Settings, patience: u32, is_watching: Bool, steps: [Step]) {
  var session = Session { cluster: Cluster(settings), patience, is_watching }, peak: Size = 0

  for step in steps {
    session.cluster.reset_peak()
    session.perform(step.command) catch refusal { fail Refused { line: step.line, refusal } }
    peak = max(peak, session.cluster.peak)
    if step.command is not :show(_) { session.print_row(step.text) }
    if step.command is :settle and not session.cluster.is_settled() {
      fail Unsettled { line: step.line }
    }
  }

  session.end_table()
  for line in report.summary(session.cluster, peak) { Console.print(line) }
}

fn Session.perform(edit self, command: Command) {
  claim if succeeds and command is :run(_) | :settle { @cluster.has_noted_restored_blocks() }

  match command {
    :join(count, rack) => @cluster.join(count, rack)
    :write(count) => @cluster.write(count)
    :destroy(machines) => @cluster.destroy(machines)
    :destroy_racks(names) => @cluster.destroy_racks(names)
    :retire(machines) => @cluster.retire(machines)
    :retire_racks(names) => @cluster.retire_racks(names)
    :move(machine, rack) => @cluster.move(machine, rack)
    :rebalance => @cluster.join(0)
    :cut(machines) => @cluster.cut(machines)
    :cut_racks(names) => @cluster.cut_racks(names)
    :heal => @cluster.heal()
    :run(ticks) => @pass_time(ticks)
    :settle => @pass_time(@patience, until_settled: true)
    :show(kind) => {
      @end_table()
      Console.print(report.listing(@cluster, kind))
    }
  }
}

fn Session.pass_time(edit self, ticks: u32, until_settled: Bool = false) {
  claim @cluster.has_noted_restored_blocks()

  for _ in 0..ticks {
    if until_settled and @cluster.is_settled() { break }
    @tick()
  }

  @cluster.note_restored_blocks()
}

fn Session.tick(edit self) {
  if not @is_watching { return @cluster.tick() }

  before = (Risk(@cluster), @cluster.peak)
  @cluster.tick()
  if before != (Risk(@cluster), @cluster.peak) { @print_row("...") }
}

// The heading waits for the first row, so a step that's refused gets none.
fn Session.print_row(edit self, step: Str) {
  if not @is_in_table { Console.print(report.heading()) }
  @is_in_table = true
  Console.print(report.row(@cluster, step))
}

fn Session.end_table(edit self) {
  if @is_in_table { Console.print("") }
  @is_in_table = false
}
