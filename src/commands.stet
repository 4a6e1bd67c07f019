// Carries out the requests of a client that has signed in. Each function returns the reply.
import server/rules
import ./feed { Feed }
import ./groups { Badge, Caller }
import ./names { Name }
import ./protocol { GroupCommand, Request, TeacherCommand }
import ./rejection { Rejection }
import ./report
import ./state { database, State }
import ./trials { Outcome }
import ./turns

pub fn run(caller: Caller, edit feed: Feed, request: Request) -> Text {
  // **Who may do what.** A group runs none of the teacher's commands, and commits only as itself.
  claim before run_for_teacher(_) { caller is :teacher }
  claim before run_for_group(badge, _) { caller == :group(badge) }

  match request {
    :list_experiments => report.experiments(database.state().listings())
    :subscribe(name) => {
      feed.subscribe(name)
      report.ok
    }
    :unsubscribe(name) => {
      feed.unsubscribe(name)
      report.ok
    }
    :show_progress(name) => show_progress(caller, name)
    :compare(name) => compare(caller, name)
    :group(command) => {
      :group(badge) = caller else fail Rejection.groups_only
      run_for_group(badge, command)
    }
    :teacher(command) => {
      if caller is not :teacher { fail Rejection.teacher_only }
      run_for_teacher(command)
    }
  }
}

fn show_progress(caller: Caller, name: Name) -> Text {
  turns.read(:progress, saved => {
    shown = saved.progress(caller, name)
    report.progress(name, saved.experiment(name), shown)
  })
}

fn compare(caller: Caller, name: Name) -> Text {
  ready = turns.read(:comparisons, saved => comparison_reply(saved, caller, name))

  // The reply comes from the change that records the sighting. If it were read afterward, a REQUIRE
  // in between could leave a group marked for a reply that lists no other.
  ready else database.change(rules.no_caller(), (draft, _) => {
    draft.record_sighting(caller, name, :finished_groups)
    comparison_reply(draft, caller, name) else panic("any sighting has just been recorded")
  })
}

// Returns none if a sighting has to be recorded first.
fn comparison_reply(state: State, caller: Caller, name: Name) -> Text? {
  state.groups.check(caller)
  experiment = state.experiment(name)
  match state.view(caller, name, :finished_groups) {
    :closed => fail Rejection.not_open
    :unrecorded => none
    :open(board) => report.comparison(name, experiment, board)
  }
}

fn run_for_group(badge: Badge, command: GroupCommand) -> Text {
  outcome =
    database.change(rules.no_caller(), (state, tx) => apply(edit state, badge, command, tx.now))
  report.confirmation(outcome)
}

// The proofs in promises.stet call this, so they cover any command that's added to it.
pub fn apply(edit state: State, badge: Badge, command: GroupCommand, time: Moment) -> Outcome {
  match command {
    :publish(experiment, trial, value) => state.publish(badge, experiment, trial, value, time)
    :correct(experiment, trial, value, reason) =>
      state.correct(badge, experiment, trial, value, reason, time)
  }
}

fn run_for_teacher(command: TeacherCommand) -> Text {
  match command {
    :add_experiment(name, step, unit) => save(state => state.add_experiment(name, step, unit))
    :require_trials(name, count) => save(state => state.require_trials(name, count))
    :link(first, second) => save(state => state.link(first, second))
    :unlink(first, second) => save(state => state.unlink(first, second))
    :unlink_all(name) => save(state => state.unlink_all(name))
    :list_links => report.link_lines(database.state().links.list())
    :show_record(name) => show_record(name)
    :add_group(name) => issue_token((state, token) => state.groups.add(name, token))
    :replace_token(name) => issue_token((state, token) => state.groups.replace_token(name, token))
  }
}

fn save(change: pure fn(edit State) fails Rejection) -> Text {
  database.change(rules.no_caller(), (state, _) => change(edit state))
  report.ok
}

fn issue_token(change: pure fn(edit State, Str) fails Rejection) -> Text {
  token = groups.new_token()
  _ = save(state => change(edit state, token))
  report.new_token(token)
}

// This reads a whole board too, but takes no turn. Turns keep a whole class from reading at once,
// and only the teacher can ask for this.
fn show_record(name: Name) -> Text {
  state = database.state()
  experiment = state.experiment(name)
  :open(board) =
    state.view(:teacher, name, :all_groups) else panic("all results are open to the teacher")
  report.record(experiment, board)
}
