// Carries out a script's steps on a cluster, and prints a row for each.
import ./cluster { Cluster, Refusal, Settings }
import ./report { Risk }
import ./script { Command, Step }

pub data Refused { line: Int, refusal: Refusal }
pub data Unsettled { line: Int }

type Session { cluster: Cluster, patience: u32, is_watching: Bool }
  // The peak never falls within a step.
  claim every method { @cluster.peak >= old @cluster.peak }
  claim @cluster.keeps_room_for_survivors()

// `patience` is the most ticks that one `settle` may take. `is_watching` adds a row for each tick
// that changes the risk.
pub fn run(settings: Settings, patience: u32, is_watching: Bool, steps: [Step]) {
  var session = Session { cluster: Cluster(settings), patience, is_watching }, peak: Size = 0

  var needs_heading = true
  for step in steps {
    is_listing = step.command is :show(_)
    starts_table = needs_heading and not is_listing

    // A refused step gets no heading. Steps that take time are never refused, and may print rows as
    // they go.
    heading_waits = step.command is not :run(_) | :settle
    if starts_table and not heading_waits { Console.print(report.heading()) }
    if is_listing and not needs_heading { Console.print("") }
    needs_heading = is_listing

    session.cluster.reset_peak()
    session.perform(step.command) catch refusal { fail Refused { line: step.line, refusal } }
    peak = max(peak, session.cluster.peak)
    if starts_table and heading_waits { Console.print(report.heading()) }
    if not is_listing { Console.print(report.row(session.cluster, step.text)) }
    if step.command is :settle and not session.cluster.is_settled() {
      fail Unsettled { line: step.line }
    }
  }

  if not needs_heading { Console.print("") }
  for line in report.summary(session.cluster, peak) { Console.print(line) }
}

fn Session.perform(edit self, command: Command) {
  claim if succeeds and command is :run(_) | :settle { @cluster.has_noted_restored_blocks() }

  match command {
    :join(count, rack) => @cluster.join(count, rack)
    :write(count) => @cluster.write(count)
    :destroy(machines) => @cluster.destroy(machines)
    :destroy_racks(names) => @cluster.destroy_racks(names)
    :retire(machines) => @cluster.retire(machines)
    :retire_racks(names) => @cluster.retire_racks(names)
    :move(machine, rack) => @cluster.move(machine, rack)
    :rebalance => @cluster.join(0)
    :cut(machines) => @cluster.cut(machines)
    :cut_racks(names) => @cluster.cut_racks(names)
    :heal => @cluster.heal()
    :run(ticks) => for _ in 0..ticks { @tick() }
    :settle => for _ in 0..@patience {
      if @cluster.is_settled() { break }
      @tick()
    }
    :show(kind) => Console.print(report.listing(@cluster, kind))
  }

  if command is :run(_) | :settle { @cluster.note_restored_blocks() }
}

fn Session.tick(edit self) {
  if not @is_watching { return @cluster.tick() }

  before = (Risk(@cluster), @cluster.peak)
  @cluster.tick()
  if before != (Risk(@cluster), @cluster.peak) { Console.print(report.row(@cluster, "...")) }
}
