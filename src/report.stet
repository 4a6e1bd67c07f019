// Every line that the broker sends, each with its line ending.
import ./board { Bench, Board, Entry }
import ./links { Link }
import ./names { Name }
import ./protocol { max_line_size }
import ./quantity { Number, Value }
import ./rejection { Rejection }
import ./state { Experiment, GroupProgress, Listing }
import ./summary { Summary }
import ./trials { Outcome }

// ## Refusals

pub fn rejection(reason: Rejection) -> Text { error_line(reason.name, reason.explanation) }

pub fn store_down() -> Text {
  error_line("down", "the broker can't save, so reconnect and send that again")
}

pub fn busy() -> Text { error_line("busy", "the broker has too many connections") }

pub fn too_long() -> Text {
  error_line("too_long", "a line is at most {max_line_size} bytes")
}

fn error_line(word: Str, explanation: Str) -> Text { "ERR {word} {explanation}\n" }

// ## Replies
// Each is a whole reply, which ends with its OK.

pub const ok = "OK\n"

pub fn new_token(token: Str) -> Text { "OK {token}\n" }

pub table confirmation(outcome: Outcome) -> Str {
  :recorded => ok
  :repeat   => "OK repeat that trial already has that value on record, so nothing was added\n"
}

pub fn experiments(listings: [Listing]) -> Text {
  var lines = ""
  for Listing { name, step, unit, family, required_trials } in listings {
    trials = if required_trials > 1 { " trials={required_trials}" } else { "" }
    linked = listings.filter(it => it.family == family and it.name != name).map(it => it.name)
    links = if linked.is_empty() { "" } else { " linked={linked.join(",")}" }
    lines.add("EXPERIMENT {name} {quantity.exact_text(step)} {unit}{trials}{links}\n")
  }

  lines + ok
}

pub fn link_lines(all: [Link]) -> Text {
  all.map(link => "LINK {link.first} {link.second}\n").join("") + ok
}

pub fn comparison(name: Name, experiment: Experiment, board: Board) -> Text {
  compared = board.compare(experiment.step)
  compared.benches.map(bench => bench_line(name, experiment, bench)).join("")
    + overall_line(name, experiment, "class", compared.class)
    + overall_line(name, experiment, "independent", compared.independent)
    + ok
}

pub fn progress(name: Name, experiment: Experiment, groups: [GroupProgress]) -> Text {
  var lines = ""
  for GroupProgress { group, trials, required_trials, is_open, after, offset } in groups {
    count = "trials={trials}/{required_trials}"
    access = if is_open { "open" } else { "closed" }
    off = "off={statistic(offset, experiment)} {experiment.unit}"
    lines.add("PROGRESS {name} {group} {count} {access} {standing(after)} {off}\n")
  }

  lines + ok
}

// For the teacher: every value just as it was committed, with its time and any reason.
pub fn record(experiment: Experiment, board: Board) -> Text {
  var lines = ""
  for entry in board.entries_between(0, Int.max_value()) {
    value = "{quantity.exact_text(entry.reading.value)} {experiment.unit}"
    fields = "{entry.group} {entry.number} {value} {standing(entry.after)}"
    lines.add("ENTRY {entry.reading.time} {fields}")
    lines.add(if entry.kind is :correction(_, reason) { " reason={reason}\n" } else { "\n" })
  }

  lines + ok
}

// ## Batches

// Reasons are left out, since free text could give away another experiment's answer.
pub fn results(name: Name, experiment: Experiment, entries: [Entry]) -> Text {
  var lines = ""
  for entry in entries {
    value = "{rounded(entry.reading.value, experiment)} {experiment.unit}"
    fields = "{name} {entry.group} {entry.number} {value} {standing(entry.after)}"
    lines.add(match entry.kind {
      :original => "RESULT {fields}\n"
      :correction(original, _) => "CORRECTION {fields} original={rounded(original, experiment)}\n"
    })
  }

  lines
}

pub fn summaries(name: Name, experiment: Experiment, board: Board) -> Text {
  summary_line(name, experiment, "class", board.class_summary(experiment.step))
    + summary_line(name, experiment, "independent", board.independent_summary(experiment.step))
}

// ## Parts of lines

fn rounded(value: Value, experiment: Experiment) -> Text {
  quantity.text_at(quantity.round(value, experiment.step), experiment.step)
}

fn standing(after: Name?) -> Text {
  claim (result == "independent") == (after is none)

  source = after else return "independent"
  "after={source}"
}

fn summary_line(name: Name, experiment: Experiment, kind: Str, totals: Summary) -> Text {
  "SUMMARY {name} {kind} n={totals.count} {median_and_spread(totals, experiment)}\n"
}

fn overall_line(name: Name, experiment: Experiment, kind: Str, totals: Summary) -> Text {
  "OVERALL {name} {kind} groups={totals.count} {median_and_spread(totals, experiment)}\n"
}

fn bench_line(name: Name, experiment: Experiment, bench: Bench) -> Text {
  Bench { group, class, independent } = bench
  "BENCH {name} {group} n={class.count} median={statistic(class.median, experiment)}"
    + " independent_n={independent.count}"
    + " independent_median={statistic(independent.median, experiment)} {experiment.unit}\n"
}

fn median_and_spread(totals: Summary, experiment: Experiment) -> Text {
  median = statistic(totals.median, experiment)
  spread = statistic(totals.spread, experiment)
  "median={median} spread={spread} {experiment.unit}"
}

fn statistic(number: Number?, experiment: Experiment) -> Text {
  quantity.text_at(number else return "none", experiment.step)
}
