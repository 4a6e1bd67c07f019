// The stored data, and the rules that every change to it has to follow.
part commits, experiments, families, opening, progress, sightings, standings, upgrade, views

import server/saved_state
import server/store
import ./board { Board, Exposure, Row }
import ./groups { Badge, Caller, Groups }
import ./links { is_same_pair, Links }
import ./names { Name, Reason, Unit }
import ./quantity { Number, Step, Value }
import ./rejection { Rejection }
import ./trials { Correction, Outcome, Reading, Tick, Trial, TrialNumber }

const max_experiments = 100

// A family is the experiments that chains of links join, which reveal each other's answers. It's
// stored so that reading a result needs no search of the links. It's numbered by the tick at which
// it began, so no two share a number.
type Family = Int

pub data Experiment {
  step: Step,
  unit: Unit,
  family: Family,
  // Trials are numbered without gaps, so this count is also the number of the trial that finishes
  // a group's work. That's why it has a trial's type and limits, and why REQUIRE can be bad_trial.
  required_trials: TrialNumber = 1,
  changed_at: Tick = 0,   // When it last had something new for its subscribers.
  relinked_at: Tick = 0,  // When its family last changed, which can change any result's standing.
}

// The experiment, the group and the trial's number.
pub type TrialKey = (Name, Name, TrialNumber)

pub type State {
  pub groups: Groups = Groups(),
  experiments: store.Table<Name, Experiment> = store.Table(),
  pub readonly links: Links = Links(),
  trials: store.Table<TrialKey, Trial> = store.Table(),
  // When each group first saw another's result in each experiment, by experiment and then group.
  sightings: store.Table<(Name, Name), Tick> = store.Table(),
  clock: Tick = 0,  // The latest event's tick.
}

pub State is store.Tables

pub const database = saved_state.Database<State>.new()

pub State is saved_state.Stored {
  // This runs after every change, and nothing is saved if a rule is broken.
  fn rules(before: State, after: State, edit tx: saved_state.Tx) {
    kept_clock = tx.keeps_rule("the clock never goes back", after.clock >= before.clock)
    proved require kept_clock

    trials_stay = after.trials.all_changes(before.trials, (_, was, now) => {
      now is some(trial) and only_adds(was, trial, before.clock, after.clock)
    })

    kept_trials = tx.keeps_rule("a value is never changed, removed or misdated", trials_stay)
    proved require kept_trials

    sightings_stay = after.sightings.all_changes(before.sightings, (_, was, now) => {
      was is none and now is some(tick) and before.clock < tick <= after.clock
    })

    kept_sightings =
      tx.keeps_rule("a sighting is never forgotten, moved or misdated", sightings_stay)
    proved require kept_sightings

    shared_first = after.sightings.all_changes(before.sightings, (key, _, _) => {
      after.has_finished(key.1, key.0)
    })

    kept_sharing = tx.keeps_rule("only a group that has finished gets a sighting", shared_first)
    proved require kept_sharing

    experiments_stay = after.experiments.all_changes(before.experiments, (_, was, now) => {
      was is none or (now?.step == was?.step and now?.unit == was?.unit)
    })

    kept_experiments = tx.keeps_rule(
      "an experiment is never removed, or given another step or unit",
      experiments_stay,
    )
    proved require kept_experiments

    // These are only proved, since testing them would read every row.
    if not tx.skips_proof {
      proved require if before.is_valid() { after.is_valid() }
      proved require if before.has_true_families() { after.has_true_families() }
      proved require if before.has_no_gaps() { after.has_no_gaps() }
    }
  }
}

pub spec fn State.trial(self, key: TrialKey) -> Trial? { @trials.row(key) }

// Whether this is one of the values that a trial has had.
pub spec fn State.has_reading(self, key: TrialKey, reading: Reading) -> Bool {
  @trials.row(key) is some(trial)
    and (trial.original == reading or trial.corrections.any(it => it.reading == reading))
}

// Nothing on record is ahead of the clock. So the next tick is later than every value and sighting,
// and isn't any family's number.
pub spec fn State.is_valid(self) -> Bool {
  @clock >= 0
    and (every name: Name {
      if @experiments.row(name) is some(it) { it.family <= @clock and it.changed_at <= @clock }
    })
    and (every key: TrialKey {
      if @trials.row(key) is some(trial) { trial.is_all_by(@clock) }
    })
    and every key: (Name, Name) {
      if @sightings.row(key) is some(seen) { seen <= @clock }
    }
}

// The families are just what the links make them, as `families_are_chains` shows.
pub spec fn State.has_true_families(self) -> Bool {
  @is_valid()
    and (every a: Name, b: Name {
      if @links.has(a, b) { @reveals(a, b) }
    })
    and every a: Name, b: Name {
      if @reveals(a, b) { @links.joins(a, b) }
    }
}

// A group's trials are numbered 1, 2, 3 and so on, and it has one wherever it has a sighting.
pub spec fn State.has_no_gaps(self) -> Bool {
  (every key: TrialKey, earlier: TrialNumber {
    if @trials.row(key) is not none and earlier < key.2 {
      @trials.row((key.0, key.1, earlier)) is not none
    }
  })
    and every key: (Name, Name) {
      if @sightings.row(key) is not none { @trials.row((key.0, key.1, 1)) is not none }
    }
}

pub proof fn a_new_class_is_valid() {
  claim State {}.is_valid()
  claim State {}.has_true_families()
  claim State {}.has_no_gaps()
}

// Whether a trial still has all that it had, and anything new has a tick in `start + 1..=end`.
fn only_adds(was: Trial?, now: Trial, start: Tick, end: Tick) -> Bool {
  // **Nothing on record is overwritten.** The commands are proved to obey this function, so it's
  // held to the rule here, or it could be loosened and no proof would notice.
  claim if result and was is some(before) {
    now.original == before.original
      and now.corrections.size >= before.corrections.size
      and every i in 0..before.corrections.size { now.corrections[i] == before.corrections[i] }
  }

  claim if result and was is none { start < now.original.tick <= end }
  claim if result {
    every i in (was?.corrections.size else 0)..now.corrections.size {
      start < now.corrections[i].reading.tick <= end
    }
  }

  earlier = was else return now.corrections.is_empty() and start < now.original.tick <= end
  kept = earlier.corrections.size
  now.original == earlier.original
    and now.corrections.first_items(kept) == earlier.corrections.value
    and now.corrections[kept..].all(correction => start < correction.reading.tick <= end)
}

fn State.next_tick(edit self) -> Tick {
  @clock += 1
  @clock
}
