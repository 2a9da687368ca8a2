// The tests in this folder play whole scripts, with a file for each group of rules. These are the
// helpers that they share.
import server/scenarios { CommandResult, run_command }
import ../encounters { Encounter, Outcome }
import ../main { with_tool }
import ../roster { PlayerId }
import ../script
import ../simulation { Load, Results }

pub fn played(text: Str, seed: Int) -> Results { simulation.run(script.parse(text), seed) }

pub fn outcomes(results: Results, a: PlayerId, b: PlayerId) -> List<Outcome> {
  results.encounters.filter(each => each.pair == (a, b)).map(each => each.outcome)
}

// The encounters that the report's table counts.
pub fn in_table(results: Results) -> List<Encounter> {
  results.encounters.filter(each => each.outcome is not :carried_over)
}

pub fn loads_of(results: Results) -> List<Load> {
  results.uploads?.loads else panic("a budget was given")
}

// What the command prints. It has to exit with 0, and print nothing to standard error.
pub fn report_for(arguments: Str, input: Str) -> Text {
  var report = ""
  with_tool(() => {
    result = run_command(arguments, input: input)
    expect result == CommandResult { stdout: result.stdout }
    report = result.stdout
  })

  report
}

const reports = embed "reports/"

// The whole report in reports/NAME.txt. A test first expects the lines that it's about, and then
// that the rest is as saved.
pub fn saved_report(name: Str) -> Text {
  saved =
    reports.first_where(each => each.0 == "{name}.txt") else panic("no report is called {name}")
  saved.1.utf8_lossy()
}

// Ann and Bob run past each other. Cy stands between them, so neither is the other's lookout.
pub const head_on = """
  recheck 0
  0 join ann -500 0
  0 join bob 500 0
  0 join cy 0 0
  40 walk ann 10 0
  40 walk bob -10 0
  """

// Players 0 to 19 stand in a row, 300 apart, so that each is the only link between its neighbors.
pub fn far_apart() -> Text {
  List.filled_by(20, at => "0 join p{at} {300 * at} 0\n").join("")
}

pub const settled_crowd = "ticks 200\nwarmup 50\n0 crowd fan 50 0 0 300 4\n"
