// The teacher's changes to links, which keep each experiment's family in step with them.
part of state

// Whether a result of one gives away the other's answer. Each experiment reveals its own.
pub spec fn State.reveals(self, first: Name, second: Name) -> Bool {
  @experiments.row(first) is some(a)
    and @experiments.row(second) is some(b)
    and a.family == b.family
}

// The experiments that reveal this one's answer, itself included.
fn State.family_of(self, name: Name) -> List<Name> {
  claim every other: Name { result.has(other) == @reveals(other, name) }

  experiment = @experiments.get(name) else return []
  @experiments.all().to_list().filter(row => row.1.family == experiment.family).map(row => row.0)
}

// ## Changing links

// Whether no value, sighting or group has changed since `before`, and no experiment's settings.
spec fn State.has_only_relinked(self, before: State) -> Bool {
  identical(self, State { ..before, links: @links, experiments: @experiments, clock: @clock })
    and @clock >= before.clock
    and every name: Name {
      @experiments.row(name)?.step == before.experiments.row(name)?.step
        and @experiments.row(name)?.unit == before.experiments.row(name)?.unit
        and @experiments.row(name)?.required_trials == before.experiments.row(name)?.required_trials
    }
}

// Whether an experiment's subscribers will find that they're owed every result again.
spec fn State.is_relinked_after(self, name: Name, tick: Tick) -> Bool {
  @experiments.row(name) is some(it) and it.relinked_at > tick and it.changed_at > tick
}

// Whether that's so for each experiment whose family has gained or lost a member since `before`,
// and the others are untouched.
spec fn State.has_announced_relinks(self, before: State) -> Bool {
  every name: Name {
    if every other: Name { @reveals(name, other) == before.reveals(name, other) } {
      @experiments.row(name) == before.experiments.row(name)
    } else {
      @is_relinked_after(name, before.clock)
    }
  }
}

// Two that a chain already joins still get a link of their own.
pub fn State.link(edit self, first: Name, second: Name) {
  claim succeeds
    == ((old @experiments).row(first) is not none and (old @experiments).row(second) is not none)
  claim every a: Name, b: Name {
    @links.has(a, b)
      == ((old @links).has(a, b) or (succeeds and a != b and is_same_pair(a, b, first, second)))
  }

  claim if succeeds {
    every a: Name, b: Name {
      @reveals(a, b)
        == ((old self).reveals(a, b)
          or ((old self).reveals(a, first) and (old self).reveals(b, second))
          or ((old self).reveals(a, second) and (old self).reveals(b, first)))
    }
  }

  claim @has_only_relinked(old self)
  claim if (old self).is_valid() { @is_valid() }
  claim if (old self).has_true_families() { @has_true_families() }
  claim if (old self).has_true_families() { @has_announced_relinks(old self) }

  family = @experiment(first).family
  were_joined = @experiment(second).family == family
  @links.add(first, second)
  if not were_joined {
    @move_to_family(@family_of(first) + @family_of(second), family)
  }

  proof @links.chains_combine()
  prove every a: Name {
    every b: Name {
      if (old @links).joins(a, b) { @links.joins(a, b) }
    }
  } by {
    (old @links).chains_keep(name => @links.joins(a, name))
  }
}

pub fn State.unlink(edit self, first: Name, second: Name) {
  claim succeeds
    == ((old @experiments).row(first) is not none
      and (old @experiments).row(second) is not none
      and (old @links).has(first, second))
  claim every a: Name, b: Name {
    @links.has(a, b)
      == ((old @links).has(a, b) and not (succeeds and is_same_pair(a, b, first, second)))
  }

  claim @has_only_relinked(old self)
  claim if (old self).is_valid() { @is_valid() }
  claim if (old self).has_true_families() { @has_true_families() }
  claim if (old self).has_true_families() { @has_announced_relinks(old self) }

  _ = @experiment(first)
  _ = @experiment(second)
  @links.remove(first, second)
  proof removal_stays_in_family(old self, self, first)
  @split_family_of(first)
}

// Removes every link that names an experiment.
pub fn State.unlink_all(edit self, name: Name) {
  claim succeeds == ((old @experiments).row(name) is not none)
  claim if succeeds {
    every a: Name, b: Name {
      @links.has(a, b) == ((old @links).has(a, b) and a != name and b != name)
    }
  }

  claim @has_only_relinked(old self)
  claim if (old self).is_valid() { @is_valid() }
  claim if (old self).has_true_families() { @has_true_families() }
  claim if (old self).has_true_families() { @has_announced_relinks(old self) }

  _ = @experiment(name)
  @links.remove_all(name)
  proof removal_stays_in_family(old self, self, name)
  @split_family_of(name)
}

// Whether the families are true, except that this experiment's may have fallen apart.
spec fn State.may_only_split(self, name: Name) -> Bool {
  @is_valid()
    and (every a: Name, b: Name {
      if @links.has(a, b) { @reveals(a, b) }
    })
    and every a: Name, b: Name {
      if @reveals(a, b) and not @reveals(a, name) { @links.joins(a, b) }
    }
}

// Call this after removing some of a family's links. If it has fallen apart, each part starts anew.
fn State.split_family_of(edit self, name: Name) {
  claim @has_only_relinked(old self)
  claim identical(@links, old @links)
  claim if (old self).is_valid() { @is_valid() }
  claim if (old self).may_only_split(name) { @has_true_families() }
  claim if (old self).may_only_split(name) { @has_announced_relinks(old self) }

  spec before = self
  spec is_sound = @may_only_split(name)
  proof @links.chains_combine()
  prove if is_sound {
    every a: Name, b: Name {
      if before.reveals(a, a) and @links.joins(a, b) { before.reveals(a, b) }
    }
  } by {
    chains_stay_in_family(before)
  }

  members = @family_of(name)
  still_joined = @links.reach(name)
  if members.all(member => still_joined.has(member)) { return }

  var placed = List<Name>()
  for done, member in members {
    invariant @has_only_relinked(before)
    invariant if before.is_valid() { @is_valid() }
    invariant every earlier in members[..done] { placed.has(earlier) }
    invariant every a: Name {
      placed.has(a) or @experiments.row(a) == before.experiments.row(a)
    }

    invariant if is_sound {
      every a: Name {
        if placed.has(a) {
          before.reveals(a, name) and @is_relinked_after(a, before.clock)
        }
      }
    }

    invariant if is_sound {
      every a: Name, b: Name {
        if placed.has(a) { @reveals(a, b) == @links.joins(a, b) }
      }
    }

    invariant every a: Name, b: Name {
      if placed.has(a) and @links.joins(a, b) { placed.has(b) }
    }

    if placed.has(member) { continue }
    part = @links.reach(member)
    new_family = @next_tick()
    @move_to_family(part, new_family)
    placed += part
  }

  prove if is_sound {
    every a: Name {
      if before.reveals(a, name) { placed.has(a) }
    }
  }

  prove if is_sound {
    any other in members {
      before.reveals(other, name) and not @links.joins(name, other)
    }
  }

  prove if is_sound {
    every a: Name, other: Name {
      if before.reveals(a, name) and before.reveals(other, name) and not @links.joins(name, other) {
        @reveals(a, name) != before.reveals(a, name)
          or @reveals(a, other) != before.reveals(a, other)
      }
    }
  }
}

// The members' subscribers then get every result again.
fn State.move_to_family(edit self, members: [Name], family: Family) {
  claim @has_only_relinked(old self) and identical(@links, old @links)
  claim @clock == old @clock + 1
  claim if (old self).is_valid() and family <= old @clock { @is_valid() }
  claim every name: Name {
    @experiments.row(name)
      == if members.has(name) and (old @experiments).row(name) is some(was) {
        some(Experiment { ..was, family, changed_at: @clock, relinked_at: @clock })
      } else {
        (old @experiments).row(name)
      }
  }

  tick = @next_tick()
  for name in members {
    _ = @experiments.update(name, experiment => {
      experiment.family = family
      experiment.changed_at = tick
      experiment.relinked_at = tick
    })
  }
}

// ## Lemmas

// **Two experiments reveal each other's answers exactly when a chain of present links joins them.**
pub proof fn families_are_chains(state: State, a: Name, b: Name) {
  require state.has_true_families(), state.experiments.row(a) is not none
  claim state.reveals(a, b) == state.links.joins(a, b)

  state.links.chains_keep(name => state.reveals(a, name))
}

pub proof fn same_links_make_same_families(one: State, other: State) {
  require one.has_true_families(), other.has_true_families()
  require every a: Name { one.reveals(a, a) == other.reveals(a, a) }
  require every a: Name, b: Name { one.links.has(a, b) == other.links.has(a, b) }
  claim every a: Name, b: Name { one.reveals(a, b) == other.reveals(a, b) }

  prove every a: Name {
    every b: Name { one.reveals(a, b) == other.reveals(a, b) }
  } by {
    one.links.chains_keep(name => other.reveals(a, name))
    other.links.chains_keep(name => one.reveals(a, name))
  }
}

proof fn removal_stays_in_family(before: State, after: State, name: Name) {
  require identical(after, State { ..before, links: after.links })
  require every a: Name, b: Name {
    if after.links.has(a, b) { before.links.has(a, b) }
  }

  require every a: Name, b: Name {
    if before.links.has(a, b) and not after.links.has(a, b) { a == name or b == name }
  }

  claim if before.has_true_families() { after.may_only_split(name) }

  if not before.has_true_families() { return }
  after.links.chains_combine()
  prove every a: Name {
    if not before.reveals(a, name) {
      every b: Name {
        if before.reveals(a, b) { after.links.joins(a, b) }
      }
    }
  } by {
    before.links.chains_keep(other => before.reveals(a, other) and after.links.joins(a, other))
  }
}

proof fn chains_stay_in_family(state: State) {
  require every a: Name, b: Name {
    if state.links.has(a, b) { state.reveals(a, b) }
  }

  claim every a: Name, b: Name {
    if state.reveals(a, a) and state.links.joins(a, b) { state.reveals(a, b) }
  }

  prove every a: Name {
    every b: Name {
      if state.reveals(a, a) and state.links.joins(a, b) { state.reveals(a, b) }
    }
  } by {
    state.links.chains_keep(name => state.reveals(a, name))
  }
}
