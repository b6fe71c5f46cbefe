// Carries out a script's steps on a cluster, and prints a row for each.
import ./cluster { Cluster, Refusal, Settings }
import ./report
import ./script { Command, Step }

pub data Refused { line: Int, refusal: Refusal }
pub data Unsettled { line: Int }

type Session { cluster: Cluster, patience: u32 }

// `patience` is the most ticks that one `settle` may take.
pub fn run(settings: Settings, patience: u32, steps: [Step]) {
  var session = Session { cluster: Cluster(settings), patience }, peak: Size = 0

  Console.print(report.heading())
  for step in steps {
    session.cluster.reset_peak()
    session.perform(step.command) catch refusal { fail Refused { line: step.line, refusal } }
    peak = max(peak, session.cluster.peak)
    Console.print(report.row(session.cluster, step.text))
    if step.command is :settle and not session.cluster.is_settled() {
      fail Unsettled { line: step.line }
    }
  }

  Console.print("")
  for line in report.summary(session.cluster, peak) { Console.print(line) }
}

fn Session.perform(edit self, command: Command) {
  match command {
    :join(count) => @cluster.join(count)
    :write(count) => @cluster.write(count)
    :destroy(machines) => @cluster.destroy(machines)
    :retire(machines) => @cluster.retire(machines)
    :rebalance => @cluster.join(0)
    :cut(machines) => @cluster.cut(machines)
    :heal => @cluster.heal()
    :run(ticks) => for _ in 0..ticks { @cluster.tick() }
    :settle => for _ in 0..@patience {
      if @cluster.is_settled() { break }
      @cluster.tick()
    }
    :show(_) => {}
  }
}
