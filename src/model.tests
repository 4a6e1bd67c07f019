// A slow, plain model of a class, written from SPEC.md and NOTES.md. It calls none of the broker's
// code, and learns what a group has seen only from the lines that reach it. Values are whole.

pub data TrialId { experiment: Text, group: Text, number: Int }

// `seen` is every experiment in which the group had received another's result by then.
data Committed { trial: TrialId, value: Int, seen: List<Text> }

pub type Model {
  committed: List<Committed> = [],
  seen: Map<Text, List<Text>> = Map(),
  linked: List<(Text, Text)> = [],  // Every pair of different experiments, both ways round.
}

pub fn Model.new() -> Model { Model {} }

fn Model.trials(self, experiment: Str) -> List<TrialId> {
  var trials = List<TrialId>()
  for it in @committed {
    if it.trial.experiment == experiment { trials.push_unique(it.trial) }
  }

  trials
}

pub fn Model.trial_count(self, experiment: Str, group: Str) -> Int {
  @trials(experiment).count(trial => trial.group == group)
}

// Returns false if the broker should refuse this, as a tenth correction.
pub fn Model.commit(edit self, trial: TrialId, value: Int) -> Bool {
  earlier = @committed.filter(it => it.trial == trial)
  if earlier.last()?.value == value { return true }
  if earlier.size == 10 { return false }
  @committed.push(Committed { trial, value, seen: @seen.get(trial.group) else [] })
  true
}

pub fn Model.hear(edit self, group: Str, lines: Str) {
  for line in lines.lines() {
    [kind, experiment, author, ..] = line.words().list()[..] else continue
    if kind == "ERR" { continue }
    expect @trial_count(experiment, group) > 0
    if kind != "SUMMARY" and author != group { @seen.get_or_insert(group, []).push(experiment) }
  }
}

fn Model.revealing(self, experiment: Str) -> List<Text> {
  [Text(experiment)] + @linked.filter(pair => pair.0 == experiment).map(pair => pair.1)
}

pub fn Model.link(edit self, first: Str, second: Str) {
  all = @revealing(first) + @revealing(second)
  for a in all {
    for b in all {
      if a != b { @linked.push_unique((a, b)) }
    }
  }
}

pub fn Model.unlink(edit self, experiment: Str) {
  @linked.retain(pair => pair.0 != experiment and pair.1 != experiment)
}

// The two summary lines, for an experiment in grams with a step of 0.5, which needs no rounding.
pub fn Model.summaries(self, experiment: Str) -> List<Text> {
  revealing = @revealing(experiment)
  var class = List<Int>(), independent = List<Int>()
  for trial in @trials(experiment) {
    history = @committed.filter(it => it.trial == trial)
    class.push(history[history.size - 1].value)
    blind = history.filter(it => not it.seen.any(source => revealing.has(source)))
    if blind.last() is some(it) { independent.push(it.value) }
  }

  [
    "SUMMARY {experiment} class {statistics(class.sorted())} g",
    "SUMMARY {experiment} independent {statistics(independent.sorted())} g",
  ]
}

fn statistics(sorted: [Int]) -> Text {
  half = sorted.size / 2
  middle = if sorted.size >= 1 { median(sorted).to_fixed(1) } else { "none" }
  spread = if sorted.size >= 2 {
    (median(sorted.last_items(half)) - median(sorted.first_items(half))).to_fixed(1)
  } else {
    "none"
  }

  "n={sorted.size} median={middle} spread={spread}"
}

fn median(sorted: [Int]) -> F64 {
  if sorted.size > 2 { return median(sorted[1..sorted.size - 1]) }
  F64(sorted.sum()) / F64(sorted.size)
}
