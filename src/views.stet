// What a caller may read of an experiment's results, and whether any are new to it.
part of state

// Whose results a caller asks for. A comparison has just the groups that have finished.
pub type Scope = all_groups | finished_groups

fn State.is_in_scope(self, group: Name, experiment: Name, scope: Scope) -> Bool {
  match scope {
    :all_groups => true
    :finished_groups => @has_finished(group, experiment)
  }
}

// What a caller may be sent. `unrecorded` means that the results are open to its group, but only
// once `record_sighting` has been saved.
pub type View = closed | unrecorded | open(Board)

// This is the only way for another module to read a result.
pub fn State.view(self, caller: Caller, experiment: Name, scope: Scope) -> View {
  // **Share before you see.** A group gets results exactly when the experiment is open to it.
  claim if caller is :group(badge) {
    (result is not :closed)
      == (@groups.accepts(caller) and @is_open_to_group_spec(badge.name, experiment))
  }

  // Whatever number the teacher has set, a group that has committed nothing gets nothing.
  claim if caller is :group(badge) and @has_no_gaps() and result is not :closed {
    @trials.row((experiment, badge.name, 1)) is not none
  }

  claim if caller is :teacher { result is :open(_) }
  claim if caller is :group(badge) and result is :unrecorded {
    not @has_nothing_unseen(badge.name, experiment)
  }

  // **Nobody sees unnoticed.** A group gets another's result only once that's on record.
  claim if caller is :group(badge) and result is :open(board) {
    @sightings.row((experiment, badge.name)) is not none
      or board.rows.all(row => row.group == badge.name)
  }

  // **The board is true.** It has each of the experiment's trials once, and it knows just when each
  // group had seen a revealing result.
  claim if result is :open(board) { @has_just_these_trials(experiment, scope, board.rows) }
  claim if result is :open(board) { board.rows.strictly_sorted((a, b) => a.is_before(b)) }
  claim if result is :open(board) {
    every group: Name, tick: Tick {
      (board.revealed_by(group, tick) is not none) == @had_seen_answer_by(group, experiment, tick)
    }
  }

  if not @is_open_to(caller, experiment) { return :closed }
  if caller is :group(badge) and @is_first_sighting(badge.name, experiment, scope) {
    return :unrecorded
  }

  :open(Board { rows: @rows(experiment, scope), exposures: @exposures(experiment) })
}

pub fn State.has_news(self, caller: Caller, name: Name, since: Tick) -> Bool {
  // A group isn't even woken while an experiment is closed to it, and otherwise it misses no
  // change.
  claim if caller is :group(badge) {
    result
      == (@groups.accepts(caller)
        and @is_open_to_group_spec(badge.name, name)
        and @experiments.row(name) is some(row)
        and since < row.changed_at)
  }

  @is_open_to(caller, name)
    and @experiments.get(name) is some(experiment)
    and experiment.changed_at > since
}

spec fn State.has_just_these_trials(self, experiment: Name, scope: Scope, rows: [Row]) -> Bool {
  (every i in 0..rows.size, j in 0..i {
    rows[i].group != rows[j].group or rows[i].number != rows[j].number
  })
    and (every row in rows {
      @trials.row((experiment, row.group, row.number)) == row.trial
        and (scope is :all_groups or @has_finished_spec(row.group, experiment))
    })
    and every group: Name, number: TrialNumber {
      @trials.row((experiment, group, number)) is none
        or (scope is :finished_groups and not @has_finished_spec(group, experiment))
        or rows.any(row => row.group == group and row.number == number)
    }
}

fn State.rows(self, experiment: Name, scope: Scope) -> List<Row> {
  claim @has_just_these_trials(experiment, scope, result)
  claim result.strictly_sorted((a, b) => a.is_before(b))

  stored = @trials.all().under(experiment).to_list()
  var rows = stored.map((((_, group, number), trial)) => Row { group, number, trial })
  prove every i in 0..stored.size { stored[i].0 == (experiment, rows[i].group, rows[i].number) }
  prove every key: TrialKey {
    if key.0 == experiment and @trials.row(key) is not none { stored.any(it => it.0 == key) }
  }

  rows.retain(row => @is_in_scope(row.group, experiment, scope))
  rows
}
