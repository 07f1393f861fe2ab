// How the scripts here check a search, and say what went wrong. This isn't a script itself.

import smallfirst { Report, SchemaError }
import tasks

// Says whether a search takes so many runs and has these last lines, and logs why if it doesn't.
pub fn reports(
  runs: Int,
  ending: Str,
  search: concurrent fn() -> Report fails SchemaError,
  limits: tasks.Limits = tasks.Limits {},
) -> Bool {
  (seen_runs, text) = tasks.isolated(limits, f: () => {
    report = search()
    (report.runs, "\n{report}")
  }) catch tasks.StopReport(stop) {
    Log.line("no report ({stop}), where it should end: {ending.first_bytes(80)}")
    return false
  }

  if seen_runs == runs and text.ends_with("\n{ending}") { return true }
  Log.line("expected {runs} runs, and the ending: {ending.first_bytes(80)}")
  Log.line("got {seen_runs} runs, and: {text.last_bytes(ending.size).first_bytes(80)}")
  false
}
