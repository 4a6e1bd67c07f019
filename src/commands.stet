// Carries out the requests of a client that has signed in. Each function returns the reply.
import server/rules
import ./feed { Feed }
import ./groups { Badge, Caller }
import ./protocol { GroupCommand, Request, TeacherCommand }
import ./rejection { Rejection }
import ./report
import ./state { database, State }

pub fn run(caller: Caller, edit feed: Feed, request: Request) -> Text {
  // **Who may do what.** A group runs none of the teacher's commands, and commits only as itself.
  claim before run_for_teacher(_) { caller is :teacher }
  claim before run_for_group(badge, _) { caller == :group(badge) }

  match request {
    :list_experiments => "{report.experiments(database.state().listings())}OK\n"
    :subscribe(name) => {
      feed.subscribe(name)
      "OK\n"
    }
    :unsubscribe(name) => {
      feed.unsubscribe(name)
      "OK\n"
    }
    :show_progress(name) => "{report.progress(name, database.state().progress(caller, name))}OK\n"
    :group(command) => {
      :group(badge) = caller else fail Rejection.groups_only
      run_for_group(badge, command)
    }
    :teacher(command) => {
      if caller is not :teacher { fail Rejection.teacher_only }
      run_for_teacher(command)
    }
  }
}

fn run_for_group(badge: Badge, command: GroupCommand) -> Text {
  database.change(rules.no_caller(), (state, tx) => apply(edit state, badge, command, tx.now))
  "OK\n"
}

// The proofs in promises.stet call this, so they cover any command that's added to it.
pub fn apply(edit state: State, badge: Badge, command: GroupCommand, time: Moment) {
  match command {
    :publish(experiment, trial, value) => state.publish(badge, experiment, trial, value, time)
    :correct(experiment, trial, value, reason) =>
      state.correct(badge, experiment, trial, value, reason, time)
  }
}

fn run_for_teacher(command: TeacherCommand) -> Text {
  match command {
    :add_experiment(name, step, unit) => {
      database.change(rules.no_caller(), (state, _) => state.add_experiment(name, step, unit))
      "OK\n"
    }
    :require_trials(name, count) => {
      database.change(rules.no_caller(), (state, _) => state.require_trials(name, count))
      "OK\n"
    }
    :link(first, second) => {
      database.change(rules.no_caller(), (state, _) => state.link(first, second))
      "OK\n"
    }
    :unlink(first, second) => {
      database.change(rules.no_caller(), (state, _) => state.unlink(first, second))
      "OK\n"
    }
    :unlink_all(name) => {
      database.change(rules.no_caller(), (state, _) => state.unlink_all(name))
      "OK\n"
    }
    :list_links => "{report.link_lines(database.state().links.list())}OK\n"
    :show_record(name) => {
      state = database.state()
      experiment = state.experiment(name)
      :open(board) = state.view(:teacher, name) else panic("all results are open to the teacher")
      "{report.record(experiment, board)}OK\n"
    }
    :add_group(name) => {
      token = groups.new_token()
      database.change(rules.no_caller(), (state, _) => state.groups.add(name, token))
      "OK {token}\n"
    }
    :replace_token(name) => {
      token = groups.new_token()
      database.change(rules.no_caller(), (state, _) => state.groups.replace_token(name, token))
      "OK {token}\n"
    }
  }
}
