// When an experiment's results are open to a caller.
part of state

// A group has finished once it has committed the last of the trials that are required.
spec fn State.has_finished_spec(self, group: Name, experiment: Name) -> Bool {
  @experiments.row(experiment) is some(it)
    and @trials.row((experiment, group, it.required_trials)) is not none
}

// Trials are numbered without gaps, so there's no need to count them.
fn State.has_finished(self, group: Name, experiment: Name) -> Bool {
  claim result == @has_finished_spec(group, experiment)

  @experiments.get(experiment) is some(it) and @trials.has((experiment, group, it.required_trials))
}

// A sighting keeps an experiment open, even if the teacher then requires more trials.
spec fn State.is_open_to_group_spec(self, group: Name, experiment: Name) -> Bool {
  @has_finished_spec(group, experiment) or @sighting(group, experiment) is not none
}

fn State.is_open_to_group(self, group: Name, experiment: Name) -> Bool {
  claim result == @is_open_to_group_spec(group, experiment)

  @sightings.has((experiment, group)) or @has_finished(group, experiment)
}

fn State.is_open_to(self, caller: Caller, experiment: Name) -> Bool {
  @groups.accepts(caller) and match caller {
    :teacher => true
    :group(badge) => @is_open_to_group(badge.name, experiment)
  }
}

fn State.trial_count(self, group: Name, experiment: Name) -> Int {
  claim 0 <= result <= 50
  claim (result > 0) == (@trials.row((experiment, group, 1)) is not none)
  claim every number: TrialNumber {
    if number <= result + 1 or @has_no_gaps() {
      (@trials.row((experiment, group, number)) is not none) == (number <= result)
    }
  }

  var count = 0
  while TrialNumber.of(count + 1) is some(next) and @trials.has((experiment, group, next)) {
    count = next
  }

  count
}

// **An experiment is open to a group exactly when it has at least the required number of trials
// there, or has seen another group's result there.**
pub proof fn opening_follows_the_count(state: State, group: Name, experiment: Name) {
  require state.has_no_gaps()
  claim if state.experiments.row(experiment) is some(it) {
    state.is_open_to_group_spec(group, experiment)
      == (state.trial_count(group, experiment) >= it.required_trials
        or state.sighting(group, experiment) is not none)
  }
}
