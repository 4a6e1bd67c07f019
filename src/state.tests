// These tests break each rule in `State.rules` on purpose, which the commands never do.

const first_trial: TrialKey = ("mass", "ann", 1)

fn ann() -> Badge { Badge("ann", "ann's token") }

// Returns whether the rules allow an edit, from a State with a corrected trial and a sighting.
fn is_allowed(make_edit: fn(edit State) fails Rejection) -> Bool {
  var before = State {}
  before.groups.add("ann", "ann's token")
  before.add_experiment("mass", 0.1, "g")
  before.publish(ann(), "mass", 1, 25, Moment.epoch())
  before.correct(ann(), "mass", 1, 2.5, "typo", Moment.epoch())
  tick = before.next_tick()
  before.sightings.insert(("mass", "ann"), tick)

  var after = copy before, tx = saved_state.fake_tx("", Moment.epoch())
  make_edit(edit after)
  saved_state.run_rules(before, after, edit tx)
  tx.broken_rule is none
}

fn trial_at(tick: Tick, value: Value) -> Trial {
  Trial(Reading { value, tick, time: Moment.epoch() })
}

test "values can be added, but not replaced, removed or backdated" {
  expect is_allowed(state => state.correct(ann(), "mass", 1, 2.6, "again", Moment.epoch()))
  expect is_allowed(state => state.publish(ann(), "mass", 2, 2.6, Moment.epoch()))
  expect not is_allowed(state => state.trials.remove(first_trial))
  expect not is_allowed(state => state.trials.put(first_trial, trial_at(2, 25)))
  expect not is_allowed(state => state.trials.put(("mass", "ann", 2), trial_at(3, 2.5)))
}

test "a sighting can't be forgotten, moved or backdated" {
  expect not is_allowed(state => state.sightings.remove(("mass", "ann")))
  expect not is_allowed(state => state.sightings.put(("mass", "bo"), 1))
  expect not is_allowed(state => {
    tick = state.next_tick()
    state.sightings.put(("mass", "ann"), tick)
  })
}

test "the clock can't go back" {
  expect not is_allowed(state => { state.clock -= 1 })
}
