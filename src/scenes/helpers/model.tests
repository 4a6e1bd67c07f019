// A slow, plain model of a class, written from SPEC.md, NOTES.md and README.md. It says which lines
// each connection is owed. It calls none of the broker's code, and learns what a group has seen
// only from the lines that reach it. Values and steps are in thousandths.

pub data Experiment { name: Text, step: Int, places: Int, unit: Text }

pub data TrialId { experiment: Text, group: Text, number: Int }

// `seen` is every experiment in which the group had received another's result by then, in order.
data Committed { trial: TrialId, value: Int, reason: Text?, seen: List<Text> }

// `unsent` is where its next results start in `committed`.
data Subscription { connection: Text, experiment: Text, unsent: Int = 0, is_due: Bool }

pub type Model {
  pub readonly experiments: List<Experiment>,
  committed: List<Committed> = [],
  seen: Map<Text, List<Text>> = Map(),
  required: Map<Text, Int> = Map(),  // The teacher's last REQUIRE for each experiment.
  // Those that the teacher made and hasn't removed, both ways round.
  pub readonly links: List<(Text, Text)> = [],
  changed: List<Text> = [],  // The experiments that have had a value or a change of links.
  subscriptions: List<Subscription> = [],
}

pub fn Model.new(experiments: [Experiment]) -> Model { Model { experiments: copy experiments } }

fn Model.experiment(self, name: Str) -> Experiment {
  @experiments.first_where(it => it.name == name) else panic("there's no experiment {name}")
}

// ## Trials

fn Model.trials(self, experiment: Str) -> List<TrialId> {
  var trials = List<TrialId>()
  for it in @committed {
    if it.trial.experiment == experiment { trials.push_unique(it.trial) }
  }

  trials
}

fn Model.history(self, trial: TrialId) -> List<Committed> {
  @committed.filter(it => it.trial == trial)
}

pub fn Model.values(self, trial: TrialId) -> List<Int> { @history(trial).map(it => it.value) }

pub fn Model.trial_count(self, experiment: Str, group: Str) -> Int {
  @trials(experiment).count(trial => trial.group == group)
}

// This and `correct` return "OK", "OK repeat" or the name of the rejection.
pub fn Model.publish(edit self, trial: TrialId, value: Int) -> Text {
  if @history(trial).first() is some(original) {
    return if original.value == value { "OK repeat" } else { "committed" }
  }

  if trial.number != @trial_count(trial.experiment, trial.group) + 1 { return "out_of_order" }
  @commit(trial, value, none)
  "OK"
}

pub fn Model.correct(edit self, trial: TrialId, value: Int, reason: Str) -> Text {
  history = @history(trial)
  latest = history.last() else return "no_trial"
  if latest.value == value { return "OK repeat" }
  if history.any(it => it.value == value and it.reason == reason) { return "superseded" }
  if history.size == 10 { return "too_many" }
  @commit(trial, value, Text(reason))
  "OK"
}

fn Model.commit(edit self, trial: TrialId, value: Int, reason: Text?) {
  @committed.push(Committed { trial, value, reason, seen: @seen.get(trial.group) else [] })
  @announce(trial.experiment, from_start: false)
}

pub fn Model.require_trials(edit self, experiment: Str, count: Int) {
  @required[experiment] = count
}

fn Model.required_in(self, experiment: Str) -> Int { @required.get(experiment) else 1 }

pub fn Model.is_open(self, experiment: Str, group: Str) -> Bool {
  @trial_count(experiment, group) >= @required_in(experiment)
    or (@seen.get(group) is some(seen) and seen.has(experiment))
}

// ## Links

// The experiment itself, and then all that a chain of links reaches from it, by name.
fn Model.revealing(self, experiment: Str) -> List<Text> {
  var reached: List<Text> = [experiment]
  for _ in @experiments {
    for (from, to) in @links {
      if reached.has(from) { reached.push_unique(to) }
    }
  }

  [Text(experiment)] + reached[1..].sorted()
}

pub fn Model.link(edit self, first: Str, second: Str) {
  if first == second or @links.has((first, second)) { return }
  @set_links(@links + [(Text(first), Text(second)), (Text(second), Text(first))])
}

// Returns "OK", or the name of the rejection.
pub fn Model.unlink(edit self, first: Str, second: Str) -> Text {
  if not @links.has((first, second)) { return "no_link" }
  @set_links(@links.filter(pair => pair != (first, second) and pair != (second, first)))
  "OK"
}

pub fn Model.unlink_all(edit self, experiment: Str) {
  @set_links(@links.filter(pair => pair.0 != experiment and pair.1 != experiment))
}

fn Model.set_links(edit self, links: [(Text, Text)]) {
  before = copy self
  @links = copy links
  for Experiment { name, .. } in before.experiments {
    if @revealing(name) != before.revealing(name) { @announce(name, from_start: true) }
  }
}

// ## Subscriptions

pub fn Model.subscribe(edit self, connection: Str, experiment: Str) {
  @unsubscribe(connection, experiment)
  @subscriptions.push(Subscription { connection, experiment, is_due: @changed.has(experiment) })
}

pub fn Model.unsubscribe(edit self, connection: Str, experiment: Str) {
  @subscriptions.retain(it => it.connection != connection or it.experiment != experiment)
}

// This is all that a reconnection, a restart or a new token may change.
pub fn Model.disconnect(edit self, connection: Str) {
  @subscriptions.retain(it => it.connection != connection)
}

fn Model.announce(edit self, experiment: Str, from_start: Bool) {
  @changed.push_unique(experiment)
  for edit subscription in @subscriptions {
    if subscription.experiment != experiment { continue }
    subscription.is_due = true
    if from_start { subscription.unsent = 0 }
  }
}

// Returns the lines that a connection is owed, by experiment. The teacher's has no group.
pub fn Model.take_news(edit self, connection: Str, group: Str?) -> List<Text> {
  var lines = List<Text>()
  for experiment in copy @experiments {
    if group is some(name) and not @is_open(experiment.name, name) { continue }
    at = @subscriptions.find_where(it => {
      it.connection == connection and it.experiment == experiment.name and it.is_due
    }) else continue

    for it in @committed[@subscriptions[at].unsent..] {
      if it.trial.experiment == experiment.name { lines.push(@result_line(it)) }
    }

    lines += @summaries(experiment.name)
    @subscriptions[at].unsent = @committed.size
    @subscriptions[at].is_due = false
  }

  lines
}

// Takes note of the batches and comparisons that really reached a group.
pub fn Model.hear(edit self, group: Str, lines: [Text]) {
  for line in lines {
    [kind, experiment, author, ..] = line.words().list()[..] else panic("{line} isn't news")
    expect @trial_count(experiment, group) > 0 and @is_open(experiment, group)
    if kind != "SUMMARY" and kind != "OVERALL" and author != group {
      @seen.get_or_insert(group, []).push(experiment)
    }
  }
}

// ## Lines

fn Model.standing(self, it: Committed) -> Text {
  revealing = @revealing(it.trial.experiment)
  source = it.seen.first_where(seen => revealing.has(seen)) else return "independent"
  "after={source}"
}

fn Model.result_line(self, it: Committed) -> Text {
  experiment = @experiment(it.trial.experiment)
  value = "{experiment.shown(4 * it.value)} {experiment.unit}"
  fields = "{experiment.name} {it.trial.group} {it.trial.number} {value} {@standing(it)}"
  if it.reason is none { return "RESULT {fields}" }
  "CORRECTION {fields} original={experiment.shown(4 * @history(it.trial)[0].value)}"
}

// The reply to EXPERIMENTS, which depends only on what the teacher has done.
pub fn Model.listing(self) -> Text {
  lines = @experiments.map(it => {
    others = @revealing(it.name)[1..]
    links = if others.is_empty() { "" } else { " linked={others.join(",")}" }
    trials = if @required_in(it.name) == 1 { "" } else { " trials={@required_in(it.name)}" }
    "EXPERIMENT {it.name} {decimal(it.step)} {it.unit}{trials}{links}\n"
  })

  "{lines.join("")}OK"
}

// The reply to LINKS.
pub fn Model.link_listing(self) -> Text {
  var lines = ""
  for at, first in @experiments {
    for second in @experiments[at + 1..] {
      if @links.has((first.name, second.name)) { lines.add("LINK {first.name} {second.name}\n") }
    }
  }

  "{lines}OK"
}

// The reply to PROGRESS, for a client that may know of these groups. The teacher's has no `asker`.
pub fn Model.progress(self, experiment: Str, groups: [Text], asker: Str?) -> Text {
  is_withheld = asker is some(name) and not @may_know_median(experiment, name)
  lines = groups.sorted().map(group => {
    count = @trial_count(experiment, group)
    trial = TrialId { experiment, group, number: count + 1 }
    next = Committed { trial, value: 0, reason: none, seen: @seen.get(group) else [] }
    trials = "trials={count}/{@required_in(experiment)}"
    access = if @is_open(experiment, group) { "open" } else { "closed" }
    off = if is_withheld { "none" } else { @off(experiment, group) }
    unit = @experiment(experiment).unit
    "PROGRESS {experiment} {group} {trials} {access} {@standing(next)} off={off} {unit}\n"
  })

  "{lines.join("")}OK"
}

fn Model.may_know_median(self, experiment: Str, group: Str) -> Bool {
  if @seen.get(group) is some(seen) and seen.has(experiment) { return true }
  @is_open(experiment, group) and @trials(experiment).all(trial => trial.group == group)
}

fn Model.off(self, experiment: Str, group: Str) -> Text {
  class = @latest_values(@trials(experiment))
  own = @latest_values(@trials(experiment).filter(trial => trial.group == group))
  if own.is_empty() { return "none" }
  @experiment(experiment).shown(2 * (twice_median(own.sorted()) - twice_median(class.sorted())))
}

// The lines of the teacher's record, from just after their times.
pub fn Model.record(self, experiment: Str) -> List<Text> {
  @committed.filter(it => it.trial.experiment == experiment).map(it => {
    value = "{decimal(it.value)} {@experiment(experiment).unit}"
    reason = if it.reason is some(text) { " reason={text}" } else { "" }
    "{it.trial.group} {it.trial.number} {value} {@standing(it)}{reason}"
  })
}

fn Model.latest_values(self, trials: [TrialId]) -> List<Int> {
  trials.filter_map(trial => @values(trial).last())
}

fn Model.independent_values(self, trials: [TrialId]) -> List<Int> {
  trials.filter_map(
    trial => @history(trial).last_where(it => @standing(it) == "independent")?.value
  )
}

fn Model.summaries(self, name: Str) -> List<Text> {
  trials = @trials(name)
  [("class", @latest_values(trials)), ("independent", @independent_values(trials))].map(
    ((kind, values)) => {
      "SUMMARY {name} {kind} n={@experiment(name).statistics(values.map(value => 2 * value))}"
    }
  )
}

// The reply to COMPARE, for a client that may have it.
pub fn Model.comparison(self, name: Str) -> Text {
  experiment = @experiment(name)
  var lines = "", class = List<Int>(), independent = List<Int>()
  for group in Set.of(@trials(name).map(trial => trial.group)).keys().sorted() {
    trials = @trials(name).filter(trial => trial.group == group)
    if trials.size < @required_in(name) { continue }

    twice = twice_median(@latest_values(trials).sorted())
    class.push(twice)
    lines.add("BENCH {name} {group} n={trials.size} median={experiment.shown(2 * twice)}")

    own = @independent_values(trials).sorted()
    if not own.is_empty() { independent.push(twice_median(own)) }
    median = if own.is_empty() { "none" } else { experiment.shown(2 * twice_median(own)) }
    lines.add(" independent_n={own.size} independent_median={median} {experiment.unit}\n")
  }

  lines.add("OVERALL {name} class groups={experiment.statistics(class)}\n")
  lines.add("OVERALL {name} independent groups={experiment.statistics(independent)}\n")
  "{lines}OK"
}

// The count, median, spread and unit of the numbers that these are twice.
fn Experiment.statistics(self, doubled: [Int]) -> Text {
  sorted = doubled.sorted()
  half = sorted.size / 2
  median = if sorted.size >= 1 { @shown(twice_median(sorted)) } else { "none" }
  spread = if sorted.size >= 2 {
    @shown(twice_median(sorted.last_items(half)) - twice_median(sorted.first_items(half)))
  } else {
    "none"
  }

  "{sorted.size} median={median} spread={spread} {@unit}"
}

fn twice_median(sorted: [Int]) -> Int {
  if sorted.size > 2 { return twice_median(sorted[1..sorted.size - 1]) }
  2 * sorted.sum() / sorted.size
}

// Writes `quarters / 4` as the nearest count of steps, or as the even one if two are as near.
fn Experiment.shown(self, quarters: Int) -> Text {
  guess = quarters / (4 * @step)
  counts = [guess - 1, guess, guess + 1]
  nearest = counts.sorted_by(count => ((4 * count * @step - quarters).abs(), count.floor_mod(2)))[0]
  (F64(nearest * @step) / 1000.0).to_fixed(@places)
}

pub fn decimal(thousandths: Int) -> Text { "{F64(thousandths) / 1000.0}" }
