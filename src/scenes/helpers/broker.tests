// Runs the real main on a simulated network, disk and clock, and talks to it as its clients do.
import server/scenarios { power_loss, send_sigterm, set_disk_fault, start, write_bytes }
import /src/main

pub const teacher_token = "the-teacher's-long-token"
pub const ok_repeat = "OK repeat that trial already has that value on record, so nothing was added"

// ## Starting and stopping

fn settings_with(token: Str) -> List<Text> {
  ["--listen", "127.0.0.1:8090", "TEACHER_TOKEN={token}"]
}

// Gives the scenario a machine with these files, on which the broker hasn't been started.
pub fn with_machine(files: [(Str, [u8])] = [], scenario: fn()) {
  scenarios.run(main.main, autostart: false, files: files, scenario)
}

pub fn start_broker(token: Str = teacher_token) { start(settings_with(token)) }

// Starts the broker, and signs in on the connection named "teacher".
pub fn with_broker(files: [(Str, [u8])] = [], scenario: fn()) {
  scenarios.run(main.main, settings: settings_with(teacher_token), files: files, () => {
    sign_in_teacher("teacher")
    scenario()
  })
}

pub type Stop = sigterm | kill | power_loss

// Only the connection named "teacher" is signed in again.
pub fn restart(stop: Stop = :power_loss) {
  match stop {
    :sigterm => send_sigterm()
    :kill => scenarios.kill()
    :power_loss => power_loss()
  }

  start([])
  _ = receive("teacher")  // A connection can't be closed unless it has been used.
  scenarios.close("teacher")
  sign_in_teacher("teacher")
}

// Takes some steps while each save is held up, and then lets the disk catch up.
pub fn on_slow_disk(delay: Duration = 30s, steps: fn()) {
  set_disk_fault(:slow(delay))
  steps()
  set_disk_fault(:ok)
  scenarios.wait(2m)
}

// ## Sending lines

// Sends a line on the named connection, which stays open, and returns the lines that arrive.
pub fn send(connection: Str, line: Str) -> Text {
  write_bytes(connection, "{line}\n", 10s).bytes().utf8_lossy().trim_end()
}

// Returns the lines that have been pushed to a connection.
pub fn receive(connection: Str) -> Text {
  write_bytes(connection, "", 1s).bytes().utf8_lossy().trim_end()
}

// Sends a line, and returns what arrives, without any explanation.
pub fn outcome_of(connection: Str, line: Str) -> Text {
  without_explanation(send(connection, line))
}

// Cuts a rejection down to its name, and a repeat to "OK repeat". Anything else is left whole, so
// that no line can hide behind a rejection.
pub fn without_explanation(reply: Str) -> Text {
  if reply == ok_repeat { return "OK repeat" }
  rest = reply.strip_prefix("ERR ") else return reply
  if rest.has('\n') { reply } else { rest.cut(' ').0 }
}

// ## Signing in

pub fn sign_in_teacher(connection: Str) {
  expect send(connection, "TEACHER {teacher_token}") == "OK"
}

// Enrolls a group, signs it in on a connection of the same name, and returns its token.
pub fn enroll(group: Str) -> Text {
  token = token_in(send("teacher", "GROUP {group}"))
  expect send(group, "HELLO {group} {token}") == "OK"
  token
}

pub fn token_in(reply: Str) -> Text { reply.strip_prefix("OK ") else panic("no token in {reply}") }

// ## What the teacher can see

// Returns the entries of an experiment's record, from just after their times.
pub fn record_of(experiment: Str) -> List<Text> {
  reply = send("teacher", "RECORD {experiment}")
  entries = reply.strip_suffix("OK") else panic("no record in {reply}")
  entries.lines().map(line => Text(line.cut_text("Z ").1 else panic("no time in {line}")))
}

// Returns all that there is to see of an experiment, on a connection of the teacher's own.
pub fn teacher_view(experiment: Str) -> List<Text> {
  sign_in_teacher("viewer")
  view = send("viewer", "SUBSCRIBE {experiment}")
  scenarios.close("viewer")
  view.lines().map(line => Text(line))
}
