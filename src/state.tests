// These tests break each rule in `State.rules` on purpose, which the commands never do. The last
// one upgrades an earlier broker's families.

const first_trial: TrialKey = ("mass", "ann", 1)

fn ann() -> Badge { Badge("ann", "ann's token") }

// Returns whether the rules allow an edit, from a State with a corrected trial and a sighting.
fn is_allowed(make_edit: fn(edit State) fails Rejection) -> Bool {
  var before = State {}
  before.groups.add("ann", "ann's token")
  before.add_experiment("mass", 0.1, "g")
  _ = before.publish(ann(), "mass", 1, 25, Moment.epoch())
  _ = before.correct(ann(), "mass", 1, 2.5, "typo", Moment.epoch())
  tick = before.next_tick()
  before.sightings.insert(("mass", "ann"), tick)

  var after = copy before, tx = saved_state.fake_tx("", Moment.epoch())
  make_edit(edit after)
  saved_state.run_rules(before, after, edit tx)
  tx.broken_rule is none
}

fn trial_at(tick: Tick, value: Value) -> Trial {
  Trial(Reading { value, tick, time: Moment.epoch() })
}

test "values can be added, but not replaced, removed or backdated" {
  expect is_allowed(state => {
    _ = state.correct(ann(), "mass", 1, 2.6, "again", Moment.epoch())
  })

  expect is_allowed(state => { _ = state.publish(ann(), "mass", 2, 2.6, Moment.epoch()) })
  expect not is_allowed(state => state.trials.remove(first_trial))
  expect not is_allowed(state => state.trials.put(first_trial, trial_at(2, 25)))
  expect not is_allowed(state => state.trials.put(("mass", "ann", 2), trial_at(3, 2.5)))
}

// Returns the State's corrected trial with another original, and every correction that it had.
fn with_original(state: State, change: fn(edit Reading)) -> Trial {
  trial = state.trials.get(first_trial) else panic("it was published")
  var original = copy trial.original
  change(edit original)
  var forged = Trial(original)
  for correction in trial.corrections { forged.correct(correction) }
  forged
}

test "no part of an original can be overwritten, even if its corrections are kept" {
  expect is_allowed(state => state.trials.put(first_trial, with_original(state, _ => {})))
  expect not is_allowed(state => {
    tick = state.next_tick()
    forged = with_original(state, (edit original) => match each(0..3) {
      0 => original.value = 2.5
      1 => original.tick = tick
      else => original.time = Moment.epoch() + 1s
    })

    state.trials.put(first_trial, forged)
  })
}

fn correction_at(tick: Tick, value: Value, reason: Reason) -> Correction {
  Correction { reading: Reading { value, tick, time: Moment.epoch() }, reason }
}

// Returns whether a change at tick 5 may leave the corrected trial with these corrections.
fn may_leave(corrections: [Correction]) -> Bool {
  is_allowed(state => {
    expect state.next_tick() == 5
    var trial = trial_at(2, 25)
    for correction in corrections { trial.correct(correction) }
    state.trials.put(first_trial, trial)
  })
}

test "a correction can't be rewritten or misdated" {
  saved = correction_at(3, 2.5, "typo")
  expect may_leave([saved, correction_at(5, 2.6, "again")])
  expect not may_leave([saved, correction_at(each(4, 6), 2.6, "again")])
  expect not may_leave([correction_at(5, 2.6, "again"), saved])
  expect not may_leave([correction_at(3, 2.6, "typo")])
  expect not may_leave([correction_at(3, 2.5, "another story")])
}

test "a new trial can't be dated in the future, or come with corrections" {
  expect not is_allowed(state => state.trials.put(("mass", "ann", 2), trial_at(5, 2.5)))
  expect not is_allowed(state => {
    var trial = trial_at(state.next_tick(), 2.5)
    trial.correct(correction_at(1, 2.6, "early"))
    state.trials.put(("mass", "ann", 2), trial)
  })
}

// Returns whether bo may get a sighting that's `offset` ticks from the end of a change.
fn may_sight(has_committed: Bool, offset: Int) -> Bool {
  is_allowed(state => {
    if has_committed {
      state.trials.put(("mass", "bo", 1), trial_at(state.next_tick(), 2.5))
    }

    tick = state.next_tick()
    state.sightings.put(("mass", "bo"), tick + offset)
  })
}

test "a new sighting needs a committed trial, and a tick from its own change" {
  expect may_sight(has_committed: true, offset: 0)
  expect not may_sight(has_committed: false, offset: 0)
  expect not may_sight(has_committed: true, offset: each(-2, 1))
}

test "a new sighting needs every required trial, but an old one outlasts a higher number" {
  expect is_allowed(state => state.require_trials("mass", 2))
  expect not is_allowed(state => {
    state.require_trials("mass", 2)
    state.trials.put(("mass", "bo", 1), trial_at(state.next_tick(), 2.5))
    tick = state.next_tick()
    state.sightings.put(("mass", "bo"), tick)
  })
}

test "an experiment can be linked, but not removed or given another step or unit" {
  expect is_allowed(state => {
    state.add_experiment("moles", 0.01, "mol")
    state.link("moles", "mass")
  })

  expect not is_allowed(state => state.experiments.remove("mass"))
  expect not is_allowed(state => {
    _ = state.experiments.update("mass", it => { it.step = 0.01 })
  })

  expect not is_allowed(state => {
    _ = state.experiments.update("mass", it => { it.unit = "kg" })
  })
}

test "a sighting can't be forgotten, moved or backdated" {
  expect not is_allowed(state => state.sightings.remove(("mass", "ann")))
  expect not is_allowed(state => state.sightings.put(("mass", "bo"), 1))
  expect not is_allowed(state => {
    tick = state.next_tick()
    state.sightings.put(("mass", "ann"), tick)
  })
}

test "the clock can't go back" {
  expect not is_allowed(state => { state.clock -= 1 })
}

test "old families are linked pair by pair, and only once" {
  var state = State { clock: 3 }
  for (name, family) in [("a", 1), ("b", 2), ("c", 1), ("d", 3), ("e", 2), ("f", 1)] {
    state.experiments.insert(Name(name), Experiment { step: 1, unit: "g", family })
  }

  listings = state.listings()
  state.link_old_families()
  expect state.links.list().map(it => "{it.first}{it.second}") == ["ac", "af", "be", "cf"]
  expect state.listings() == listings

  state.link("a", "b")
  state.link_old_families()
  expect state.links.list().size == 5
}
