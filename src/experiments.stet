// Adding experiments, setting how many trials they need, and listing them.
part of state

// What anyone may know of an experiment. It leaves out `changed_at`, which shows who's publishing.
pub data Listing {
  name: Name,
  step: Step,
  unit: Unit,
  family: Family,
  required_trials: TrialNumber,
}

pub fn State.add_experiment(edit self, name: Name, step: Step, unit: Unit) {
  claim succeeds == ((old @experiments).row(name) is none and (old @experiments).size() < 100)
  claim @experiments.differs_only_at(old @experiments, name)
  claim if succeeds {
    @experiments.row(name) is some(it)
      and it.step == step
      and it.unit == unit
      and it.required_trials == 1
  }

  // A new experiment is linked to no other.
  claim if succeeds and (old self).is_valid() {
    every other: Name { @reveals(other, name) == (other == name) }
  }

  claim if (old self).has_true_families() { @has_true_families() }

  if @experiments.has(name) { fail Rejection.exists }
  if @experiments.size() >= max_experiments { fail Rejection.full }
  family = @next_tick()
  @experiments.insert(name, Experiment { step, unit, family })
}

// This leaves `changed_at` alone, so a subscriber is sent only what it had already missed.
pub fn State.require_trials(edit self, name: Name, count: TrialNumber) {
  claim succeeds == ((old @experiments).row(name) is not none)
  claim if (old @experiments).row(name) is some(was) {
    @experiments.row(name) == Experiment { ..was, required_trials: count }
  }

  claim @experiments.differs_only_at(old @experiments, name)
  claim identical(self, State { ..old self, experiments: @experiments })

  var experiment = @experiment(name)
  experiment.required_trials = count
  @experiments.put(name, experiment)
}

pub fn State.experiment(self, name: Name) -> Experiment {
  @experiments.get(name) else fail Rejection.no_experiment
}

pub fn State.listings(self) -> List<Listing> {
  claim result.strictly_sorted((a, b) => a.name < b.name)
  claim every listing in result {
    @experiments.row(listing.name) is some(it)
      and it.step == listing.step
      and it.unit == listing.unit
      and it.family == listing.family
      and it.required_trials == listing.required_trials
  }

  claim every name: Name {
    if @experiments.row(name) is not none {
      any listing in result { listing.name == name }
    }
  }

  @experiments.all().to_list().map(((name, it)) => Listing {
    name,
    step: it.step,
    unit: it.unit,
    family: it.family,
    required_trials: it.required_trials,
  })
}
