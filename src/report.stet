// The lines that the broker sends. Each function returns whole lines, with their line endings.
import ./quantity
import ./rejection { Rejection }
import ./state { State }

pub fn rejection(reason: Rejection) -> Text { "ERR {reason.name} {reason.explanation}\n" }

pub fn experiments(state: State) -> Text {
  var lines = ""
  for name, experiment in state.experiments.all().to_map() {
    lines.add("EXPERIMENT {name} {quantity.exact_text(experiment.step)} {experiment.unit}\n")
  }

  lines
}
