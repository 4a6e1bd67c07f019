// The lines that the broker sends. Each function returns whole lines, with their line endings.
import ./board { Board }
import ./names { Name }
import ./quantity { Number, Value }
import ./rejection { Rejection }
import ./state { Experiment, State }
import ./summary
import ./trials { Tick }

pub fn rejection(reason: Rejection) -> Text { "ERR {reason.name} {reason.explanation}\n" }

pub fn experiments(state: State) -> Text {
  var lines = ""
  for name, experiment in state.experiments.all().to_map() {
    linked = state.family_of(name).filter(other => other != name)
    links = if linked.is_empty() { "" } else { " linked={linked.join(",")}" }
    lines.add("EXPERIMENT {name} {quantity.exact_text(experiment.step)} {experiment.unit}{links}\n")
  }

  lines
}

// The results that came after `since`, in the order that they were committed, and the summaries.
pub fn news(name: Name, experiment: Experiment, board: Board, since: Tick) -> Text {
  var lines = List<(Tick, Text)>()
  for row in board.rows {
    reading = row.trial.original
    if reading.tick <= since { continue }
    value = quantity.text_at(quantity.round(reading.value, experiment.step), experiment.step)
    trial = "{name} {row.group} {row.number}"
    standing = standing_of(board, row.group, reading.tick)
    lines.push((reading.tick, "RESULT {trial} {value} {experiment.unit} {standing}\n"))
  }

  lines.sort_by(line => line.0)
  lines.map(line => line.1).join("")
    + summary_line(name, experiment, "class", board.class_values())
    + summary_line(name, experiment, "independent", board.independent_values())
}

fn standing_of(board: Board, group: Name, tick: Tick) -> Text {
  source = board.revealed_by(group, tick) else return "independent"
  "after={source}"
}

fn summary_line(name: Name, experiment: Experiment, kind: Str, values: [Value]) -> Text {
  totals = summary.summarize(values, experiment.step)
  median = statistic(totals.median, experiment)
  spread = statistic(totals.spread, experiment)
  "SUMMARY {name} {kind} n={totals.count} median={median} spread={spread} {experiment.unit}\n"
}

fn statistic(number: Number?, experiment: Experiment) -> Text {
  quantity.text_at(number else return "none", experiment.step)
}
