// How far each group has got in an experiment, and how far it is from the class.
part of state

// `after` is the experiment that would mark the group's next value, or none if that would be
// independent. `offset` is the group's median less the class's, or none if the group has no trials
// or the caller may not know it.
pub data GroupProgress {
  group: Name,
  trials: Int,
  required_trials: TrialNumber,
  is_open: Bool,
  after: Name?,
  offset: Number?,
}

// The teacher gets every group's, in order of name, and a group gets just its own.
pub fn State.progress(self, caller: Caller, experiment: Name) -> List<GroupProgress> {
  claim succeeds == (@groups.accepts(caller) and @experiments.row(experiment) is not none)
  claim if succeeds and caller is :group(badge) {
    result.size == 1 and result[0].group == badge.name
  }

  claim if succeeds and caller is :teacher { result.map(it => it.group) == @groups.names() }

  // Each line agrees with what `view` and the group's next value would do.
  claim if succeeds {
    every it in result {
      it.trials == @trial_count(it.group, experiment)
        and @experiments.row(experiment)?.required_trials == it.required_trials
        and it.is_open == @is_open_to_group_spec(it.group, experiment)
        and (it.after is not none) == @has_seen_answer(it.group, experiment)
    }
  }

  // Each offset is the right one, unless the results aren't open to the caller.
  claim if succeeds and @experiments.row(experiment) is some(row) {
    every it in result {
      match @view(caller, experiment, :all_groups) {
        :open(board) => board.has_offset(it.group, it.offset, row.step)
        :closed | :unrecorded => it.offset is none
      }
    }
  }

  // **No peeking by PROGRESS.** A group gets an offset only in an experiment that's open to it, and
  // only if its sighting there is on record or every trial there is its own.
  claim if succeeds and caller is :group(badge) and result[0].offset is not none {
    @is_open_to_group_spec(badge.name, experiment) and @has_nothing_unseen(badge.name, experiment)
  }

  // Nobody else goes without.
  claim if succeeds {
    every it in result {
      if it.trials > 0
          and (caller is :teacher or (it.is_open and @has_nothing_unseen(it.group, experiment))) {
        it.offset is not none
      }
    }
  }

  @groups.check(caller)
  Experiment { step, required_trials, .. } = @experiment(experiment)
  exposures = @exposures(experiment)
  shown: List<Name> = match caller {
    :teacher => @groups.names()
    :group(badge) => [badge.name]
  }

  // With its own values, a group's offset tells it the class's median. So it's withheld whenever
  // the results are, and asking for it records no sighting.
  offsets: List<Number?> = match @view(caller, experiment, :all_groups) {
    :open(board) => board.offsets(shown, step)
    :closed | :unrecorded => List.filled(shown.size, none)
  }

  List.filled_by(shown.size, i => GroupProgress {
    group: shown[i],
    trials: @trial_count(shown[i], experiment),
    required_trials,
    is_open: @is_open_to_group(shown[i], experiment),
    after: exposures.get(shown[i])?.source,
    offset: offsets[i],
  })
}
