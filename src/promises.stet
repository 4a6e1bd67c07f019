// Proofs that compare the class before and after someone does something: nothing leaks, the record
// is what a group was told, nudging doesn't work, and a link can be taken back. Nothing calls them.
import ./board { same_standings_make_same_summaries }
import ./commands
import ./groups { Badge, Caller }
import ./names { Name }
import ./protocol { GroupCommand }
import ./quantity { Step }
import ./rejection { Rejection }
import ./report
import ./state { GroupProgress, same_links_make_same_families, Scope, State, TrialKey }
import ./trials { Outcome, Reading, Tick, TrialNumber }

// Every way for a group to change the stored data.
pub type Deed = commit(GroupCommand, Moment) | see(experiment: Name, scope: Scope)

type Answer = accepted(Outcome) | refused(Rejection) | seen

fn act(edit state: State, badge: Badge, deed: Deed) -> Answer {
  match deed {
    :commit(command, time) => {
      outcome = commands.apply(edit state, badge, command, time) catch reason {
        return :refused(reason)
      }

      :accepted(outcome)
    }
    :see(experiment, scope) => {
      state.record_sighting(:group(badge), experiment, scope)
      :seen
    }
  }
}

// ## Nothing leaks from a closed experiment
// These cover each way that a group's connection reads the stored data. Add one for any new way.

// Whatever another group does, a request gets the same OK, OK repeat or refusal.
pub fn others_change_no_answer(
  edit state: State,
  asker: Badge,
  request: Deed,
  other: Badge,
  deed: Deed,
) -> Bool fails nothing {
  claim result

  if other.name == asker.name { return true }
  before = try_out(state, asker, request)
  _ = act(edit state, other, deed)
  try_out(state, asker, request) == before
}

fn try_out(state: State, badge: Badge, deed: Deed) -> Answer {
  var draft = copy state

  // allow(lost-edit): only the answer matters.
  act(edit draft, badge, deed)
}

// Whatever a group does, EXPERIMENTS gets the same reply.
pub fn groups_change_no_listing(edit state: State, badge: Badge, deed: Deed) -> Bool fails nothing {
  claim result

  before = report.experiments(state.listings())
  _ = act(edit state, badge, deed)
  report.experiments(state.listings()) == before
}

// Whatever another group does, signing in and subscribing go the same way, and an experiment that
// was closed stays closed and silent.
pub fn others_open_nothing(
  edit state: State,
  asker: Badge,
  experiment: Name,
  scope: Scope,
  since: Tick,
  other: Badge,
  deed: Deed,
) -> Bool fails nothing {
  claim result

  if other.name == asker.name { return true }
  caller = Caller.group(asker)
  was_accepted = state.groups.accepts(caller)
  refusal = refusal_to_subscribe(state, experiment)
  was_closed = state.view(caller, experiment, scope) is :closed

  _ = act(edit state, other, deed)
  state.groups.accepts(caller) == was_accepted
    and refusal_to_subscribe(state, experiment) == refusal
    and (state.view(caller, experiment, scope) is :closed) == was_closed
    and not (was_closed and state.has_news(caller, experiment, since))
}

fn refusal_to_subscribe(state: State, experiment: Name) -> Rejection? {
  _ = state.experiment(experiment) catch reason { return reason }
  none
}

// Whatever another group does, a group's PROGRESS is the same, apart from the offset in an open
// experiment. The name in `after=` is only tested.
pub fn others_change_no_progress(
  edit state: State,
  asker: Badge,
  experiment: Name,
  other: Badge,
  deed: Deed,
) -> Bool fails nothing {
  claim result

  if other.name == asker.name { return true }
  before = state.progress(:group(asker), experiment) catch _ { [] }
  spec was = state
  _ = act(edit state, other, deed)
  after = state.progress(:group(asker), experiment) catch _ { [] }

  prove state.has_seen_answer(asker.name, experiment) == was.has_seen_answer(asker.name, experiment)
  first = before.first() else return after.is_empty()
  second = after.first() else return false
  prove second.trials == first.trials
  prove second.is_open == first.is_open
  second == GroupProgress { ..first, after: second.after, offset: second.offset }
    and (second.after is none) == (first.after is none)
    and (first.is_open or second.offset == first.offset)
}

// ## The record is what a group was told

spec fn is_on_record(state: State, group: Name, command: GroupCommand) -> Bool {
  match command {
    :publish(experiment, number, value) =>
      state.trial((experiment, group, number)) is some(trial) and trial.original.value == value
    :correct(experiment, number, value, reason) => state.trial((experiment, group, number))
        is some(trial)
      and any it in trial.corrections { it.reading.value == value and it.reason == reason }
  }
}

// Sending a recorded trial or correction again changes nothing. That holds however much later it's
// sent, since `State.rules` lets nothing leave the record.
pub fn resending_changes_nothing(
  edit state: State,
  badge: Badge,
  command: GroupCommand,
  time: Moment,
) -> ProofOnly<Bool> fails nothing {
  claim result

  spec before = state
  _ = act(edit state, badge, :commit(command, time))
  proof_only(not is_on_record(before, badge.name, command) or identical(state, before))
}

spec fn value_count(state: State, key: TrialKey) -> Int {
  trial = state.trial(key) else return 0
  1 + trial.corrections.size
}

// A bare OK means that the value that was sent is now on record, and that it's the only new one.
// Any other reply means that no trial has gained a value.
pub fn a_bare_ok_adds_one_value(
  edit state: State,
  badge: Badge,
  command: GroupCommand,
  time: Moment,
  key: TrialKey,
) -> ProofOnly<Bool> fails nothing {
  claim result

  spec before = state
  answer = act(edit state, badge, :commit(command, time))
  is_bare = answer is :accepted(outcome) and report.confirmation(outcome) == "OK\n"
  is_named = match command {
    :publish(experiment, number, _) | :correct(experiment, number, _, _) =>
      key == (experiment, badge.name, number)
  }

  spec added = value_count(state, key) - value_count(before, key)
  spec is_kept = not is_bare or is_on_record(state, badge.name, command)
  proof_only(is_kept and added == if is_bare and is_named { 1 } else { 0 })
}

// ## Nudging doesn't work

// A new value is independent exactly if its group hadn't seen the answer when it committed it. And
// nothing that a group does later changes that, so it can't withdraw a bad value by looking.
pub fn standing_is_settled_at_commit(
  edit state: State,
  badge: Badge,
  deed: Deed,
  key: TrialKey,
  reading: Reading,
) -> ProofOnly<Bool> fails nothing {
  claim result

  spec before = state
  _ = act(edit state, badge, deed)
  spec should_be_independent = if before.has_reading(key, reading) {
    before.is_independent(key, reading)
  } else {
    state.has_reading(key, reading) and not before.has_seen_answer(key.1, key.0)
  }

  proof_only(not before.is_valid() or state.is_independent(key, reading) == should_be_independent)
}

// No REQUIRE changes which values are independent, or either summary.
pub fn requiring_changes_no_result(
  edit state: State,
  name: Name,
  count: TrialNumber,
  key: TrialKey,
  reading: Reading,
  step: Step,
) -> ProofOnly<Bool> fails nothing {
  claim result

  spec was_independent = state.is_independent(key, reading)
  :open(before) = state.view(:teacher, key.0, :all_groups) else return proof_only(false)
  state.require_trials(name, count) catch _ {}
  :open(after) = state.view(:teacher, key.0, :all_groups) else return proof_only(false)

  proof same_members_sorted(after.rows, before.rows, (a, b) => a.is_before(b))
  proof same_standings_make_same_summaries(before, after, step)
  has_same_summaries = after.class_summary(step) == before.class_summary(step)
    and after.independent_summary(step) == before.independent_summary(step)
  proof_only(has_same_summaries and state.is_independent(key, reading) == was_independent)
}

// ## A mistaken link can be taken back

// Making a new link and then removing it leaves every link and every standing as it was.
pub fn unlinking_undoes_a_new_link(edit state: State, first: Name, second: Name) -> ProofOnly<Bool>
    fails nothing {
  claim result

  spec before = state
  spec is_new =
    before.has_true_families() and first != second and not before.links.has(first, second)
  state.link(first, second) catch _ { return proof_only(true) }
  state.unlink(first, second) catch _ { return proof_only(not is_new) }

  prove if is_new {
    every a: Name, b: Name { state.reveals(a, b) == before.reveals(a, b) }
  } by {
    same_links_make_same_families(before, state)
  }

  spec has_same_links = every a: Name, b: Name { state.links.has(a, b) == before.links.has(a, b) }
  spec has_same_standings = every key: TrialKey, reading: Reading {
    state.is_independent(key, reading) == before.is_independent(key, reading)
  }

  proof_only(not is_new or (has_same_links and has_same_standings))
}

pub type Relinking = link(Name, Name) | unlink(Name, Name) | unlink_all(Name)

// No change of links loses a value, forgets what a group has seen, or opens or closes results.
pub fn relinking_loses_and_opens_nothing(
  edit state: State,
  change: Relinking,
  caller: Caller,
  experiment: Name,
  scope: Scope,
  key: TrialKey,
  reading: Reading,
) -> ProofOnly<Bool> fails nothing {
  claim result

  spec before = state
  was_closed = state.view(caller, experiment, scope) is :closed
  match change {
    :link(first, second) => state.link(first, second)
    :unlink(first, second) => state.unlink(first, second)
    :unlink_all(name) => state.unlink_all(name)
  } catch _ {}

  is_closed = state.view(caller, experiment, scope) is :closed
  proof_only(
    is_closed == was_closed
      and state.has_reading(key, reading) == before.has_reading(key, reading)
      and state.sighting(key.1, key.0) == before.sighting(key.1, key.0)
  )
}
