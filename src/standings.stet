// A value's standing is whether it's independent, which follows from its group's sightings.
part of state

spec fn State.had_seen_answer_by(self, group: Name, experiment: Name, tick: Tick) -> Bool {
  any source: Name {
    @reveals(source, experiment) and @sightings.row((source, group)) is some(seen) and seen <= tick
  }
}

// Whether a group has a sighting on record that gives away this experiment's answer.
pub spec fn State.has_seen_answer(self, group: Name, experiment: Name) -> Bool {
  any source: Name {
    @reveals(source, experiment) and @sightings.row((source, group)) is not none
  }
}

pub spec fn State.is_independent(self, key: TrialKey, reading: Reading) -> Bool {
  @has_reading(key, reading) and not @had_seen_answer_by(key.1, key.0, reading.tick)
}

// **A value is independent exactly if its group had by then seen no other group's result in that
// experiment, or in one that a chain of the present links reaches.**
pub proof fn independence_follows_chains(state: State, key: TrialKey, reading: Reading) {
  require state.has_true_families(), state.experiments.row(key.0) is not none
  require state.has_reading(key, reading)
  claim state.is_independent(key, reading) == not any source: Name {
    state.links.joins(key.0, source)
      and state.sighting(key.1, source) is some(seen)
      and seen <= reading.tick
  }

  prove every source: Name {
    state.reveals(source, key.0) == state.links.joins(key.0, source)
  } by {
    families_are_chains(state, key.0, source)
  }
}

// These are worked out afresh each time, so a link also applies to what was seen before it.
fn State.exposures(self, experiment: Name) -> Map<Name, Exposure> {
  claim every group, exposure in result {
    @reveals(exposure.source, experiment)
      and @sightings.row((exposure.source, group)) == exposure.tick
  }

  claim every source: Name, group: Name {
    if @reveals(source, experiment) and @sightings.row((source, group)) is some(seen) {
      result.get(group) is some(exposure) and exposure.tick <= seen
    }
  }

  var earliest = Map<Name, Exposure>()
  family = @family_of(experiment)
  for done, source in family {
    invariant every earlier in family[..done], group: Name {
      if @sightings.row((earlier, group)) is some(seen) {
        earliest.get(group) is some(known) and known.tick <= seen
      }
    }

    sightings = @sightings.all().under(source).to_list()
    spec before = earliest
    for at, ((_, group), tick) in sightings {
      invariant every name, was in before {
        earliest.get(name) is some(now) and now.tick <= was.tick
      }

      invariant every (key, seen) in sightings[..at] {
        earliest.get(key.1) is some(now) and now.tick <= seen
      }

      if earliest.get(group) is some(known) and known.tick <= tick { continue }
      earliest[group] = Exposure { source, tick }
    }
  }

  earliest
}
