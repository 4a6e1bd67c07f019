// The stored data, and the rules that every change to it has to follow.
part commits, experiments, families, progress

import server/saved_state
import server/store
import ./board { Board, Exposure, Row }
import ./groups { Badge, Caller, Groups }
import ./links { is_same_pair, Links }
import ./names { Name, Reason, Unit }
import ./quantity { Number, Step, Value }
import ./rejection { Rejection }
import ./trials { Correction, Outcome, Reading, Tick, Trial, TrialNumber }

const max_experiments = 100

// A family is the experiments that chains of links join, which reveal each other's answers. It's
// stored so that reading a result needs no search of the links. It's numbered by the tick at which
// it began, so no two share a number.
type Family = Int

pub data Experiment {
  step: Step,
  unit: Unit,
  family: Family,
  required_trials: TrialNumber = 1,
  changed_at: Tick = 0,   // When it last had something new for its subscribers.
  relinked_at: Tick = 0,  // When its family last changed, which can change any result's standing.
}

// The experiment, the group and the trial's number.
pub type TrialKey = (Name, Name, TrialNumber)

pub type State {
  pub groups: Groups = Groups(),
  experiments: store.Table<Name, Experiment> = store.Table(),
  pub readonly links: Links = Links(),
  trials: store.Table<TrialKey, Trial> = store.Table(),
  // When each group first saw another's result in each experiment, by experiment and then group.
  sightings: store.Table<(Name, Name), Tick> = store.Table(),
  clock: Tick = 0,  // The latest event's tick.
}

pub State is store.Tables

pub const database = saved_state.Database<State>.new()

pub State is saved_state.Stored {
  // This runs after every change, and nothing is saved if a rule is broken.
  fn rules(before: State, after: State, edit tx: saved_state.Tx) {
    kept_clock = tx.keeps_rule("the clock never goes back", after.clock >= before.clock)
    proved require kept_clock

    trials_stay = after.trials.all_changes(before.trials, (_, was, now) => {
      now is some(trial) and only_adds(was, trial, before.clock, after.clock)
    })

    kept_trials = tx.keeps_rule("a value is never changed, removed or misdated", trials_stay)
    proved require kept_trials

    sightings_stay = after.sightings.all_changes(before.sightings, (_, was, now) => {
      was is none and now is some(tick) and before.clock < tick <= after.clock
    })

    kept_sightings =
      tx.keeps_rule("a sighting is never forgotten, moved or misdated", sightings_stay)
    proved require kept_sightings

    shared_first = after.sightings.all_changes(before.sightings, (key, _, _) => {
      after.has_enough_trials(key.1, key.0)
    })

    kept_sharing = tx.keeps_rule("only a group with enough trials gets a sighting", shared_first)
    proved require kept_sharing

    experiments_stay = after.experiments.all_changes(before.experiments, (_, was, now) => {
      was is none or (now?.step == was?.step and now?.unit == was?.unit)
    })

    kept_experiments = tx.keeps_rule(
      "an experiment is never removed, or given another step or unit",
      experiments_stay,
    )
    proved require kept_experiments

    // These are only proved, since testing them would read every row.
    if not tx.skips_proof {
      proved require if before.is_valid() { after.is_valid() }
      proved require if before.has_true_families() { after.has_true_families() }
      proved require if before.has_no_gaps() { after.has_no_gaps() }
    }
  }
}

// Nothing on record is ahead of the clock. So the next tick is later than every value and sighting,
// and isn't any family's number.
pub spec fn State.is_valid(self) -> Bool {
  @clock >= 0
    and (every name: Name {
      if @experiments.row(name) is some(it) { it.family <= @clock and it.changed_at <= @clock }
    })
    and (every key: TrialKey {
      if @trials.row(key) is some(trial) { trial.is_all_by(@clock) }
    })
    and every key: (Name, Name) {
      if @sightings.row(key) is some(seen) { seen <= @clock }
    }
}

// The families are just what the links make them, as `families_are_chains` shows.
pub spec fn State.has_true_families(self) -> Bool {
  @is_valid()
    and (every a: Name, b: Name {
      if @links.has(a, b) { @reveals(a, b) }
    })
    and every a: Name, b: Name {
      if @reveals(a, b) { @links.joins(a, b) }
    }
}

// A group's trials are numbered 1, 2, 3 and so on, and it has one wherever it has a sighting.
pub spec fn State.has_no_gaps(self) -> Bool {
  (every key: TrialKey, earlier: TrialNumber {
    if @trials.row(key) is not none and earlier < key.2 {
      @trials.row((key.0, key.1, earlier)) is not none
    }
  })
    and every key: (Name, Name) {
      if @sightings.row(key) is not none { @trials.row((key.0, key.1, 1)) is not none }
    }
}

pub proof fn a_new_class_is_valid() {
  claim State {}.is_valid()
  claim State {}.has_true_families()
  claim State {}.has_no_gaps()
}

// Whether a trial still has all that it had, and anything new has a tick in `start + 1..=end`.
fn only_adds(was: Trial?, now: Trial, start: Tick, end: Tick) -> Bool {
  // **Nothing on record is overwritten.** The commands are proved to obey this function, so it's
  // held to the rule here, or it could be loosened and no proof would notice.
  claim if result and was is some(before) {
    now.original == before.original
      and now.corrections.size >= before.corrections.size
      and every i in 0..before.corrections.size { now.corrections[i] == before.corrections[i] }
  }

  claim if result and was is none { start < now.original.tick <= end }
  claim if result {
    every i in (was?.corrections.size else 0)..now.corrections.size {
      start < now.corrections[i].reading.tick <= end
    }
  }

  earlier = was else return now.corrections.is_empty() and start < now.original.tick <= end
  kept = earlier.corrections.size
  now.original == earlier.original
    and now.corrections.first_items(kept) == earlier.corrections.value
    and now.corrections[kept..].all(correction => start < correction.reading.tick <= end)
}

fn State.next_tick(edit self) -> Tick {
  @clock += 1
  @clock
}

// ## Seeing results

// Whether a group has committed the last of the trials that are required.
spec fn State.has_finished(self, group: Name, experiment: Name) -> Bool {
  @experiments.row(experiment) is some(it)
    and @trials.row((experiment, group, it.required_trials)) is not none
}

spec fn State.has_earned_results(self, group: Name, experiment: Name) -> Bool {
  @has_finished(group, experiment) or @sighting(group, experiment) is not none
}

pub spec fn State.sighting(self, group: Name, experiment: Name) -> Tick? {
  @sightings.row((experiment, group))
}

pub spec fn State.trial(self, key: TrialKey) -> Trial? { @trials.row(key) }

spec fn State.had_seen_answer(self, group: Name, experiment: Name, tick: Tick) -> Bool {
  any source: Name {
    @reveals(source, experiment) and @sightings.row((source, group)) is some(seen) and seen <= tick
  }
}

// Whether a group has a sighting on record that gives away this experiment's answer.
pub spec fn State.knows_answer(self, group: Name, experiment: Name) -> Bool {
  any source: Name {
    @reveals(source, experiment) and @sightings.row((source, group)) is not none
  }
}

// Whether this is one of the values that a trial has had.
pub spec fn State.has_reading(self, key: TrialKey, reading: Reading) -> Bool {
  @trials.row(key) is some(trial)
    and (trial.original == reading or trial.corrections.any(it => it.reading == reading))
}

pub spec fn State.is_independent(self, key: TrialKey, reading: Reading) -> Bool {
  @has_reading(key, reading) and not @had_seen_answer(key.1, key.0, reading.tick)
}

// **A value is independent exactly if its group had by then seen no other group's result in that
// experiment, or in one that a chain of the present links reaches.**
pub proof fn independence_follows_chains(state: State, key: TrialKey, reading: Reading) {
  require state.has_true_families(), state.experiments.row(key.0) is not none
  require state.has_reading(key, reading)
  claim state.is_independent(key, reading) == not any source: Name {
    state.links.joins(key.0, source)
      and state.sighting(key.1, source) is some(seen)
      and seen <= reading.tick
  }

  prove every source: Name {
    state.reveals(source, key.0) == state.links.joins(key.0, source)
  } by {
    families_are_chains(state, key.0, source)
  }
}

spec fn State.has_just_these_trials(self, experiment: Name, scope: Scope, rows: [Row]) -> Bool {
  (every i in 0..rows.size, j in 0..i {
    rows[i].group != rows[j].group or rows[i].number != rows[j].number
  })
    and (every row in rows {
      @trials.row((experiment, row.group, row.number)) == row.trial
        and (scope is :all_groups or @has_finished(row.group, experiment))
    })
    and every group: Name, number: TrialNumber {
      @trials.row((experiment, group, number)) is none
        or (scope is :finished_groups and not @has_finished(group, experiment))
        or rows.any(row => row.group == group and row.number == number)
    }
}

// Trials are numbered without gaps, so there's no need to count them.
fn State.has_enough_trials(self, group: Name, experiment: Name) -> Bool {
  @experiments.get(experiment) is some(it) and @trials.has((experiment, group, it.required_trials))
}

fn State.is_open_to_group(self, group: Name, experiment: Name) -> Bool {
  @sightings.has((experiment, group)) or @has_enough_trials(group, experiment)
}

fn State.is_open_to(self, caller: Caller, experiment: Name) -> Bool {
  @groups.accepts(caller) and match caller {
    :teacher => true
    :group(badge) => @is_open_to_group(badge.name, experiment)
  }
}

pub fn State.has_news(self, caller: Caller, name: Name, since: Tick) -> Bool {
  // A group isn't even woken while an experiment is closed to it, and otherwise it misses no
  // change.
  claim if caller is :group(badge) {
    result
      == (@groups.accepts(caller)
        and @has_earned_results(badge.name, name)
        and @experiments.row(name) is some(row)
        and since < row.changed_at)
  }

  @is_open_to(caller, name)
    and @experiments.get(name) is some(experiment)
    and experiment.changed_at > since
}

// Whose results a caller asks for. A comparison has just the groups with the required trials.
pub type Scope = all_groups | finished_groups

fn State.is_in_scope(self, group: Name, experiment: Name, scope: Scope) -> Bool {
  match scope {
    :all_groups => true
    :finished_groups => @has_enough_trials(group, experiment)
  }
}

// What a caller may be sent. `unrecorded` means that the results are open to its group, but only
// once `record_sighting` has been saved.
pub type View = closed | unrecorded | open(Board)

// This is the only way for another module to read a result.
pub fn State.view(self, caller: Caller, experiment: Name, scope: Scope) -> View {
  // **Share before you see.** The results are open to a group exactly when it has earned them.
  claim if caller is :group(badge) {
    (result is not :closed)
      == (@groups.accepts(caller) and @has_earned_results(badge.name, experiment))
  }

  // Whatever number the teacher has set, a group that has committed nothing gets nothing.
  claim if caller is :group(badge) and @has_no_gaps() and result is not :closed {
    @trials.row((experiment, badge.name, 1)) is not none
  }

  claim if caller is :teacher { result is :open(_) }
  claim if caller is :group(badge) and result is :unrecorded {
    not @has_nothing_unseen(badge.name, experiment)
  }

  // **Nobody sees unnoticed.** A group gets another's result only once that's on record.
  claim if caller is :group(badge) and result is :open(board) {
    @sightings.row((experiment, badge.name)) is not none
      or board.rows.all(row => row.group == badge.name)
  }

  // **The board is true.** It has each of the experiment's trials once, and it knows just when each
  // group had seen a revealing result.
  claim if result is :open(board) { @has_just_these_trials(experiment, scope, board.rows) }
  claim if result is :open(board) { board.rows.strictly_sorted((a, b) => a.is_before(b)) }
  claim if result is :open(board) {
    every group: Name, tick: Tick {
      (board.revealed_by(group, tick) is not none) == @had_seen_answer(group, experiment, tick)
    }
  }

  if not @is_open_to(caller, experiment) { return :closed }
  if caller is :group(badge) and @is_first_sighting(badge.name, experiment, scope) {
    return :unrecorded
  }

  :open(Board { rows: @rows(experiment, scope), exposures: @exposures(experiment) })
}

// Records that the caller's group is about to see another's result, if it's for the first time.
pub fn State.record_sighting(edit self, caller: Caller, experiment: Name, scope: Scope) {
  // A group isn't marked as having seen anything unless there's another's result open to it.
  claim every name: Name, group: Name {
    if @sightings.row((name, group)) != (old @sightings).row((name, group)) {
      caller is :group(badge)
        and group == badge.name
        and name == experiment
        and @has_finished(group, experiment)
        and any key: TrialKey {
          key.0 == experiment
            and key.1 != group
            and @trials.row(key) is not none
            and (scope is :all_groups or @has_finished(key.1, experiment))
        }
    }
  }

  // **The results do open.** Only a closed view stays shut once this has run.
  claim if (old self).view(caller, experiment, scope) is :closed {
    identical(self, old self)
  } else {
    @view(caller, experiment, scope) is :open(_)
  }

  claim identical(self, State { ..old self, sightings: @sightings, clock: @clock })

  :group(badge) = caller else return
  if not @is_open_to(caller, experiment) or not @is_first_sighting(badge.name, experiment, scope) {
    return
  }

  tick = @next_tick()
  @sightings.insert((experiment, badge.name), tick)
}

// A group's own results tell it nothing, so they aren't a sighting.
fn State.is_first_sighting(self, group: Name, experiment: Name, scope: Scope) -> Bool {
  if @sightings.has((experiment, group)) { return false }
  keys = @trials.all().under(experiment).keys()
  keys.any(key => key.1 != group and @is_in_scope(key.1, experiment, scope))
}

fn State.rows(self, experiment: Name, scope: Scope) -> List<Row> {
  claim @has_just_these_trials(experiment, scope, result)
  claim result.strictly_sorted((a, b) => a.is_before(b))

  stored = @trials.all().under(experiment).to_list()
  var rows = stored.map((((_, group, number), trial)) => Row { group, number, trial })
  prove every i in 0..stored.size { stored[i].0 == (experiment, rows[i].group, rows[i].number) }
  prove every key: TrialKey {
    if key.0 == experiment and @trials.row(key) is not none { stored.any(it => it.0 == key) }
  }

  rows.retain(row => @is_in_scope(row.group, experiment, scope))
  rows
}

// These are worked out afresh each time, so a link also applies to what was seen before it.
fn State.exposures(self, experiment: Name) -> Map<Name, Exposure> {
  claim every group, exposure in result {
    @reveals(exposure.source, experiment)
      and @sightings.row((exposure.source, group)) == exposure.tick
  }

  claim every source: Name, group: Name {
    if @reveals(source, experiment) and @sightings.row((source, group)) is some(seen) {
      result.get(group) is some(exposure) and exposure.tick <= seen
    }
  }

  var earliest = Map<Name, Exposure>()
  family = @family_of(experiment)
  for done, source in family {
    invariant every earlier in family[..done], group: Name {
      if @sightings.row((earlier, group)) is some(seen) {
        earliest.get(group) is some(known) and known.tick <= seen
      }
    }

    sightings = @sightings.all().under(source).to_list()
    spec before = earliest
    for at, ((_, group), tick) in sightings {
      invariant every name, was in before {
        earliest.get(name) is some(now) and now.tick <= was.tick
      }

      invariant every (key, seen) in sightings[..at] {
        earliest.get(key.1) is some(now) and now.tick <= seen
      }

      if earliest.get(group) is some(known) and known.tick <= tick { continue }
      earliest[group] = Exposure { source, tick }
    }
  }

  earliest
}
