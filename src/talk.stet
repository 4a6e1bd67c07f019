// Handles one connection: signs it in, and then alternates between its batches and its requests. A
// write gets its reply only once it's safely on disk, and a read sees only what's on disk.
import error
import net
import tasks
import server/auth_throttle
import server/config
import server/listener
import ./commands
import ./feed { Feed }
import ./groups { Badge, Caller, Groups }
import ./input
import ./protocol { max_line_size }
import ./rejection { Rejection }
import ./report
import ./seats
import ./state { database, State }

const sign_in_time = 1m

pub const options: listener.Options = listener.Options {
  shutdown_timeout: 4s,
  files_per_connection: 0,
}

pub fn handle_connection(edit connection: listener.Connection, teacher_token: config.Tokens) {
  // A rejection that gets this far ends the connection, as does a failure of the store.
  converse(edit connection, teacher_token) catch e {
    match e {
      Rejection(reason) => connection.send(report.rejection(reason))
      error.Error(failure) => {
        Log.line("the store failed: {failure}")
        connection.send(report.store_down())
      }
      listener.EndReason(reason) => fail reason
    }
  }
}

fn converse(edit connection: listener.Connection, teacher_token: config.Tokens) {
  // A connection reads results and runs commands only as whoever signed in on it.
  claim sign_in.calls.size <= 1
  claim before State.view(_, viewer, _, _) {
    any sign_in(_, _) returned signed_in { viewer == signed_in }
  }

  claim before State.progress(_, viewer, _) {
    last sign_in returned signed_in and viewer == signed_in
  }

  claim before commands.run(sender, _, _) {
    last sign_in returned signed_in and sender == signed_in
  }

  connection.mark_idle()
  caller = sign_in(edit connection, teacher_token)
  _seat = if caller is :group(badge) { some(seats.claim_for(badge)) } else { none }
  connection.send(report.ok)

  // Lab work takes a while, even in the middle of a line. TCP keepalive drops a dead client.
  connection.idle_timeout = forever
  var feed = Feed(caller)
  loop {
    feed.send_news(edit connection)
    news = database.watch(state => feed.has_news(state) or not state.groups.accepts(caller))
    connection.mark_idle()
    request = input.read_request(edit connection, news.key, () => news.is_due())
    database.state().groups.check(caller)

    line = request else continue
    reply = commands.run(caller, edit feed, protocol.parse_request(line)) catch Rejection(reason) {
      report.rejection(reason)
    }

    connection.send(reply)
  }
}

fn sign_in(edit connection: listener.Connection, teacher_token: config.Tokens) -> Caller {
  // Nobody gets in without a token that has passed its check.
  claim if succeeds and result is :teacher { auth_throttle.verify_token_text returned :valid(_) }
  claim if succeeds and result is :group(_) {
    any Groups.check(_, checked) returned _ { checked == result }
  }

  line = tasks.limit_waits(sign_in_time, () => connection.read_line(max_line_size))
  match protocol.parse_sign_in(line) {
    :teacher(token) => match auth_throttle.verify_token_text(
      connection.socket, token, teacher_token,
    ) {
      :valid(_) => :teacher
      :invalid => fail Rejection.bad_token
      :try_later => fail Rejection.try_later
    }
    :group(name, token) => {
      // The broker made this token from random bytes, so guesses at it need no throttle.
      caller = Caller.group(Badge(name, token))
      database.state().groups.check(caller)
      caller
    }
  }
}

// Whether a token would reach its check unchanged, if a client sent it.
pub fn can_carry_teacher_token(token: Str) -> Bool {
  line = "TEACHER {token}"
  parsed = protocol.parse_sign_in(line) catch _ { return false }
  line.size <= max_line_size and parsed == :teacher(token)
}

pub fn send_goodbye(socket: net.Conn, reason: listener.EndReason) {
  match reason {
    :full => _ = Net.write(socket, report.busy())
    :too_long => _ = Net.write(socket, report.too_long())
    :draining | :idle | :stopped(_) | :closed | :aborted => {}
  }
}
