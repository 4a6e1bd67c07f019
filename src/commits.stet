// Committing a value, by publishing a trial or correcting one.
part of state

spec fn State.may_commit(self, badge: Badge, experiment: Name) -> Bool {
  @groups.accepts(:group(badge)) and @experiments.row(experiment) is not none
}

// Whether a reading is the one event since `before`, and subscribers will find that it's news.
spec fn State.has_announced(self, before: State, experiment: Name, reading: Reading) -> Bool {
  reading.tick == @clock
    and @clock > before.clock
    and @experiments.row(experiment)?.changed_at == @clock
}

// Publishing the same trial with the same value again changes nothing, so it's safe to retry. The
// badge is checked here, inside the change, since its token may have been replaced a moment ago.
pub fn State.publish(
  edit self,
  badge: Badge,
  experiment: Name,
  number: TrialNumber,
  value: Value,
  time: Moment,
) -> Outcome {
  // **A valid trial is accepted, and no other.** It's the group's next one, or a repeat.
  claim succeeds
    == ((old self).may_commit(badge, experiment)
      and match (old @trials).row((experiment, badge.name, number)) {
        some(trial) => trial.original.value == value
        none => number == 1 or (old @trials).row((experiment, badge.name, number - 1)) is not none
      })

  claim if succeeds {
    @trials.row((experiment, badge.name, number)) is some(trial) and trial.original.value == value
  }

  claim if succeeds and (old @trials).row((experiment, badge.name, number)) is none {
    @trials.row((experiment, badge.name, number)) is some(trial)
      and trial.corrections.is_empty()
      and @has_announced(old self, experiment, trial.original)
  }

  // It touches only that trial of the group's own, and a refusal or a repeat changes nothing.
  claim @trials.differs_only_at(old @trials, (experiment, badge.name, number))
  claim if fails or (old @trials).row((experiment, badge.name, number)) is not none {
    identical(self, old self)
  }

  @groups.check(:group(badge))
  _ = @experiment(experiment)
  key: TrialKey = (experiment, badge.name, number)
  if @trials.get(key) is some(trial) {
    if trial.original.value != value { fail Rejection.committed }
    return :repeat
  }

  if number > 1 and not @trials.has((experiment, badge.name, number - 1)) {
    fail Rejection.out_of_order
  }

  reading = @new_reading(experiment, value, time)
  @trials.insert(key, Trial(reading))
  :recorded
}

// A correction to the value that the trial already has changes nothing, and one that a newer one
// has replaced is refused. So it's safe to retry.
pub fn State.correct(
  edit self,
  badge: Badge,
  experiment: Name,
  number: TrialNumber,
  value: Value,
  reason: Reason,
  time: Moment,
) -> Outcome {
  // **A valid correction is accepted, and no other.** A trial of the group's own can have nine, and
  // none that it has had before.
  claim succeeds
    == ((old self).may_commit(badge, experiment)
      and (old @trials).row((experiment, badge.name, number)) is some(trial)
      and (trial.latest_value() == value
        or (trial.corrections.size < 9
          and every it in trial.corrections { it.reading.value != value or it.reason != reason })))

  claim if succeeds {
    @trials.row((experiment, badge.name, number)) is some(trial) and trial.latest_value() == value
  }

  claim if succeeds
      and (old @trials).row((experiment, badge.name, number)) is some(was)
      and was.latest_value() != value {
    @trials.row((experiment, badge.name, number)) is some(trial)
      and trial.original == was.original
      and trial.corrections.last() is some(added)
      and trial.corrections.value == was.corrections.value + [added]
      and added.reason == reason
      and @has_announced(old self, experiment, added.reading)
  }

  // It touches only that trial, and a refusal or a repeat changes no trial.
  claim @trials.differs_only_at(old @trials, (experiment, badge.name, number))
  claim if fails or (old @trials).row((experiment, badge.name, number))?.latest_value() == value {
    identical(@trials, old @trials)
  }

  @groups.check(:group(badge))
  _ = @experiment(experiment)
  key: TrialKey = (experiment, badge.name, number)
  var trial = @trials.get(key) else fail Rejection.no_trial
  if trial.latest_value() == value { return :repeat }
  if trial.corrections.any(it => it.reading.value == value and it.reason == reason) {
    fail Rejection.superseded
  }

  trial.correct(Correction { reading: @new_reading(experiment, value, time), reason })
  @trials.put(key, trial)
  :recorded
}

// Gives a value its tick, and marks the experiment as having news.
fn State.new_reading(edit self, experiment: Name, value: Value, time: Moment) -> Reading {
  claim identical(@listings(), (old self).listings())

  tick = @next_tick()
  _ = @experiments.update(experiment, row => { row.changed_at = tick })
  proof same_members_sorted(@listings(), (old self).listings(), (a, b) => a.name < b.name)
  Reading { value, tick, time }
}
