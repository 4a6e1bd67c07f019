// How far each group has got in an experiment. Nothing here reads a value.
part of state

// `after` is the experiment that would mark the group's next value, or none if that would be
// independent.
pub data GroupProgress {
  group: Name,
  trials: Int,
  required_trials: TrialNumber,
  is_open: Bool,
  after: Name?,
}

// The teacher gets every group's, in order of name, and a group gets just its own.
pub fn State.progress(self, caller: Caller, experiment: Name) -> List<GroupProgress> {
  @groups.check(caller)
  required_trials = @experiment(experiment).required_trials
  exposures = @exposures(experiment)
  shown: List<Name> = match caller {
    :teacher => @groups.names()
    :group(badge) => [badge.name]
  }

  shown.map(group => GroupProgress {
    group,
    trials: @trial_count(group, experiment),
    required_trials,
    is_open: @is_open_to_group(group, experiment),
    after: exposures.get(group)?.source,
  })
}

fn State.trial_count(self, group: Name, experiment: Name) -> Int {
  var count = 0
  while TrialNumber.of(count + 1) is some(next) and @trials.has((experiment, group, next)) {
    count = next
  }

  count
}
