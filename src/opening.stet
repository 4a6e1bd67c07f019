// When an experiment's results are open to a caller.
part of state

// Whether a group has committed the last of the trials that are required.
spec fn State.has_finished(self, group: Name, experiment: Name) -> Bool {
  @experiments.row(experiment) is some(it)
    and @trials.row((experiment, group, it.required_trials)) is not none
}

// Trials are numbered without gaps, so there's no need to count them.
fn State.has_enough_trials(self, group: Name, experiment: Name) -> Bool {
  @experiments.get(experiment) is some(it) and @trials.has((experiment, group, it.required_trials))
}

spec fn State.has_earned_results(self, group: Name, experiment: Name) -> Bool {
  @has_finished(group, experiment) or @sighting(group, experiment) is not none
}

fn State.is_open_to_group(self, group: Name, experiment: Name) -> Bool {
  @sightings.has((experiment, group)) or @has_enough_trials(group, experiment)
}

fn State.is_open_to(self, caller: Caller, experiment: Name) -> Bool {
  @groups.accepts(caller) and match caller {
    :teacher => true
    :group(badge) => @is_open_to_group(badge.name, experiment)
  }
}

fn State.trial_count(self, group: Name, experiment: Name) -> Int {
  claim 0 <= result <= 50
  claim (result > 0) == (@trials.row((experiment, group, 1)) is not none)
  claim every number: TrialNumber {
    if number <= result + 1 or @has_no_gaps() {
      (@trials.row((experiment, group, number)) is not none) == (number <= result)
    }
  }

  var count = 0
  while TrialNumber.of(count + 1) is some(next) and @trials.has((experiment, group, next)) {
    count = next
  }

  count
}

// **An experiment is open to a group exactly when it has at least the required number of trials
// there, or has seen another group's result there.**
pub proof fn opening_follows_the_count(state: State, group: Name, experiment: Name) {
  require state.has_no_gaps()
  claim if state.experiments.row(experiment) is some(it) {
    state.has_earned_results(group, experiment)
      == (state.trial_count(group, experiment) >= it.required_trials
        or state.sighting(group, experiment) is not none)
  }
}
