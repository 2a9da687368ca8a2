// lookout [SCRIPT]
//
// Exits with 1 for a mistake in the script, 2 for a wrong option or unreadable input, and 3 if
// output was lost.
import cli
import io
import system
import ./script
import ./simulation
import ./summary
import ./uplink { Budget }

// Simulates players who find each other through their neighbors, and reports how well they do.
data Options {
  file: cli.File?,  // the script to play, or else standard input
  seed: Int?,       // use this seed in place of the script's
  budget: Budget?,  // use this upload budget in place of the script's setting
  top: Size = 10,   // how many of the worst to show in each list
  players: Bool,    // list each player's connections
}

Options is cli.Cli { file as "SCRIPT" }

fn main() -> u8 {
  options = cli.read<Options>("lookout") catch e { return cli.report(e) }
  input = (io.reader_or_stdin(options.file?.path()).read_all()) catch e {
    return io.report(2, "lookout: {e}")
  }

  text = input.utf8() else return io.report(1, "lookout: the script isn't UTF-8")
  var plan = script.parse(text) catch e {
    return io.report(1, "lookout: line {e.line}: {system.unquoted_line(e.message)}")
  }

  if options.budget is some(budget) { plan.set_budget(budget) }
  results = simulation.run(plan, options.seed else plan.settings.seed)
  io.with_stdout(add => {
    add(summary.overview(plan, results, options.top))
    if options.players { add(summary.by_player(plan, results.connections)) }
  }) catch e {
    return io.report(3, "lookout: the output is incomplete: {e}")
  }

  0
}
