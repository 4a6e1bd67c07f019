// A sighting is the record that a group has seen another group's result in an experiment.
part of state

pub spec fn State.sighting(self, group: Name, experiment: Name) -> Tick? {
  @sightings.row((experiment, group))
}

// Records that the caller's group is about to see another's result, if it's for the first time.
pub fn State.record_sighting(edit self, caller: Caller, experiment: Name, scope: Scope) {
  // A group isn't marked as having seen anything unless there's another's result open to it.
  claim every name: Name, group: Name {
    if @sightings.row((name, group)) != (old @sightings).row((name, group)) {
      caller is :group(badge)
        and group == badge.name
        and name == experiment
        and @has_finished_spec(group, experiment)
        and any key: TrialKey {
          key.0 == experiment
            and key.1 != group
            and @trials.row(key) is not none
            and (scope is :all_groups or @has_finished_spec(key.1, experiment))
        }
    }
  }

  // **The results do open.** Only a closed view stays shut once this has run.
  claim if (old self).view(caller, experiment, scope) is :closed {
    identical(self, old self)
  } else {
    @view(caller, experiment, scope) is :open(_)
  }

  claim identical(self, State { ..old self, sightings: @sightings, clock: @clock })

  :group(badge) = caller else return
  if not @is_open_to(caller, experiment) or not @is_first_sighting(badge.name, experiment, scope) {
    return
  }

  tick = @next_tick()
  @sightings.insert((experiment, badge.name), tick)
}

// A group's own results tell it nothing, so they aren't a sighting.
fn State.is_first_sighting(self, group: Name, experiment: Name, scope: Scope) -> Bool {
  if @sightings.has((experiment, group)) { return false }
  keys = @trials.all().under(experiment).keys()
  keys.any(key => key.1 != group and @is_in_scope(key.1, experiment, scope))
}

// Whether a group has a sighting on record in this very experiment, or no other has a trial there.
// It's what claims say for `not is_first_sighting`, with all groups in scope.
spec fn State.has_nothing_unseen(self, group: Name, experiment: Name) -> Bool {
  @sighting(group, experiment) is not none or every key: TrialKey {
    if key.0 == experiment and @trials.row(key) is not none { key.1 == group }
  }
}
