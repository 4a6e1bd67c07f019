// Takes the real broker and the plain model through the same steps, and compares what they say.
import random
import server/scenarios { write_bytes }
import ./broker {
  outcome_of, receive, record_of, restart, send, Stop, teacher_token, teacher_view, token_in,
  with_broker, without_explanation,
}
import ./classes { class_groups }
import ./model { Experiment, Model, TrialId }

pub const lesson_experiments: List<Experiment> = [
  Experiment { name: "a", step: 50, places: 2, unit: "mL" },
  Experiment { name: "b", step: 500, places: 1, unit: "g" },
  Experiment { name: "c", step: 2_000, places: 0, unit: "°C" },
]

// A connection's name, and the group that it signs in as. The teacher's has none.
pub data Client { connection: Text, group: Text? }

pub const lesson_clients: List<Client> = [
  Client { connection: "teacher", group: none },
  Client { connection: "ann", group: "ann" },
  Client { connection: "ann-laptop", group: "ann" },
  Client { connection: "bo", group: "bo" },
  Client { connection: "bo-laptop", group: "bo" },
  Client { connection: "cy", group: "cy" },
]

// The real broker and the model, which take each step together.
pub data Lesson { class: Model, rng: random.Rng, tokens: Map<Text, Text> }

pub fn with_lesson(experiments: [Experiment], seed: Int, scenario: fn(edit Lesson)) {
  with_broker(() => {
    for it in experiments {
      expect send("teacher", "EXPERIMENT {it.name} {model.decimal(it.step)} {it.unit}") == "OK"
    }

    tokens = Map.of(class_groups, group => (group, token_in(send("teacher", "GROUP {group}"))))
    var lesson = Lesson { class: Model(experiments), rng: random.new(seed), tokens }
    for client in lesson_clients[1..] { lesson.sign_in(client) }
    scenario(edit lesson)
  })
}

pub fn Lesson.pick<T: Copy>(edit self, choices: [T]) -> T { choices[@rng.below(choices.size)] }

// ## Connections

fn Lesson.sign_in(self, client: Client) {
  greeting = match client.group {
    some(group) => "HELLO {group} {@tokens[group]}"
    none => "TEACHER {teacher_token}"
  }

  expect send(client.connection, greeting) == "OK"
}

pub fn Lesson.reconnect(edit self, client: Client) {
  scenarios.close(client.connection)
  @class.disconnect(client.connection)
  @sign_in(client)
}

pub fn Lesson.restart(edit self) {
  restart(@pick(Stop.all))
  for client in lesson_clients { @reconnect(client) }
}

fn Lesson.replace_token(edit self, group: Text) {
  @tokens[group] = token_in(send("teacher", "TOKEN {group}"))
  for client in lesson_clients.filter(it => it.group == group) {
    expect outcome_of(client.connection, "") == "bad_token"
    @reconnect(client)
  }
}

// ## One request at a time

// Sends a line, and expects `outcome`, which is its reply without the explanation. Then it expects
// every client to be pushed just the lines that the model owes it.
pub fn Lesson.request(edit self, sender: Str, line: Str, outcome: Str) {
  (reply, rest) = send(sender, line).cut('\n')
  expect without_explanation(reply) == outcome

  for client in lesson_clients {
    text = if client.connection == sender { Text(rest else "") } else { receive(client.connection) }

    // Batches of different experiments may come in any order.
    pushed = text.lines().map(it => Text(it)).sorted_by(it => Text(it.words().list()[1]))
    expect pushed == @class.take_news(client.connection, client.group)
    if client.group is some(group) { @class.hear(group, pushed) }
  }
}

pub fn Lesson.take_random_step(edit self) {
  client = @pick(lesson_clients)
  experiment = @pick(@class.experiments).name
  match @rng.below(42) {
    0..=3 => @change_random_link()
    4 | 5 => {
      @class.unsubscribe(client.connection, experiment)
      @request(client.connection, "UNSUBSCRIBE {experiment}", "OK")
    }
    6..=12 => @subscribe(client.connection, experiment)
    13 => @reconnect(client)
    14 => @restart()
    15 => @replace_token(@pick(class_groups))
    16..=18 => @require_trials(experiment, @pick([1, 1, 2, 3]))
    19 | 20 => @check_progress(client, experiment)
    21..=24 => @compare(client, experiment)
    else => @commit_random_value(@pick(lesson_clients[1..]), experiment)
  }
}

pub fn Lesson.subscribe(edit self, connection: Str, experiment: Str) {
  @class.subscribe(connection, experiment)
  @request(connection, "SUBSCRIBE {experiment}", "OK")
}

pub fn Lesson.require_trials(edit self, experiment: Str, count: Int) {
  @class.require_trials(experiment, count)
  @request("teacher", "REQUIRE {experiment} {count}", "OK")
  expect send("teacher", "EXPERIMENTS") == @class.listing()
}

pub fn Lesson.check_progress(self, client: Client, experiment: Str) {
  shown = @tokens.keys().filter(group => client.group is none or client.group == group)
  expect send(client.connection, "PROGRESS {experiment}")
    == @class.progress(experiment, shown, client.group)
}

pub fn Lesson.compare(edit self, client: Client, experiment: Str) {
  reply = outcome_of(client.connection, "COMPARE {experiment}")
  if client.group is some(group) and not @class.is_open(experiment, group) {
    expect reply == "not_open"
    return
  }

  expect reply == @class.comparison(experiment)
  if client.group is some(group) {
    @class.hear(group, reply.trim_suffix("OK").lines().map(line => Text(line)))
  }
}

pub fn Lesson.change_random_link(edit self) {
  first = @pick(@class.experiments).name
  second = @pick(@class.experiments).name
  match @rng.below(8) {
    0..=4 => {
      @class.link(first, second)
      @request("teacher", "LINK {first} {second}", "OK")
    }
    5 | 6 => {
      // Half of these name a link that's there, if any is.
      (a, b) = @pick([(first, second), @pick(@class.links + [(first, second)])])
      outcome = @class.unlink(a, b)
      @request("teacher", "UNLINK {a} {b}", outcome)
    }
    else => {
      @class.unlink_all(first)
      @request("teacher", "UNLINK {first}", "OK")
    }
  }

  expect send("teacher", "EXPERIMENTS") == @class.listing()
  expect send("teacher", "LINKS") == @class.link_listing()
}

pub fn Lesson.commit_random_value(edit self, client: Client, experiment: Str) {
  group = client.group else panic("only a group commits")
  (line, outcome) = @draw_commit(group, experiment)
  @request(client.connection, line, outcome)
}

// Gives the model a PUBLISH or a CORRECT, and returns its line and its outcome.
fn Lesson.draw_commit(edit self, group: Str, experiment: Str) -> (Text, Text) {
  published = @class.trial_count(experiment, group)
  is_correction = published > 0 and @rng.below(7) < 3
  number = if @rng.below(5) == 0 {
    1 + @rng.below(published + 2)  // This may be a repeat, or one that has to be refused.
  } else if is_correction {
    1 + @rng.below(published)
  } else {
    published + 1
  }

  // Every step needs rounding at this grain, and ties are common.
  measured = 25 * (@rng.below(400) - 200) + @pick([0, 0, 1, -12])
  trial = TrialId { experiment, group, number }
  value = @pick([measured, measured] + @class.values(trial))
  fields = "{experiment} {number} {model.decimal(value)}"
  if is_correction {
    reason = @pick(["a typo", "a typo", "misread"])
    ("CORRECT {fields} {reason}", @class.correct(trial, value, reason))
  } else {
    ("PUBLISH {fields}", @class.publish(trial, value))
  }
}

// Compares all that the teacher can find out about each experiment.
pub fn Lesson.audit(edit self) {
  for Experiment { name, .. } in copy @class.experiments {
    expect record_of(name) == @class.record(name)
    @check_progress(lesson_clients[0], name)
    @compare(lesson_clients[0], name)
    @class.subscribe("viewer", name)
    expect teacher_view(name) == [Text("OK")] + @class.take_news("viewer", none)
    @class.disconnect("viewer")
  }
}

// ## Requests that don't wait for their replies

// Sends several lines in one write, which may end with part of another.
pub fn Lesson.send_burst(edit self, group: Str) {
  var typed = "", owed = List<Text>()
  for _ in 0..=@rng.below(8) {
    (line, answer) = @draw_line(group)
    typed.add("{line}\n")
    owed += answer
  }

  owed += @push_news(group)
  last = "PUBLISH a 1 two\n"
  cut = @rng.below(last.size)
  heard = write_bytes(group, typed + last[..cut], 1s).bytes().utf8_lossy()
  expect heard.lines().map(line => without_explanation(line)) == owed
  expect outcome_of(group, last[cut..].trim_suffix("\n")) == "bad_value"
}

// Gives the model a group's next line, and returns that line and all that the group is owed up to
// the end of its reply. Any batch comes first, unless it's a PUBLISH, a CORRECT or a blank line.
fn Lesson.draw_line(edit self, group: Str) -> (Text, List<Text>) {
  match @rng.below(14) {
    0..=5 => {
      (line, outcome) = @draw_commit(group, @pick(["a", "a", "b"]))
      (@pick([line, line.lower_ascii(), " \t{line}\r"]), [outcome])
    }
    6 => @pick([
      (Text("PUBLISH"), [Text("unknown")]),
      (Text("PUBLISH a 1 2 g"), [Text("unknown")]),
      (Text("PUBLISH a 1 two"), [Text("bad_value")]),
      (Text("CORRECT a 1 2"), [Text("bad_reason")]),
    ])
    7 | 8 => (@pick([Text(""), " \r", "{" ".repeat(999)}\n".repeat(20)]), [])
    else => {
      batch = @push_news(group)
      (line, reply) = @draw_other_request(group)
      (line, batch + reply.lines().map(it => Text(it)))
    }
  }
}

fn Lesson.draw_other_request(edit self, group: Str) -> (Text, Text) {
  match @rng.below(6) {
    0..=2 => {
      @class.subscribe(group, "a")
      ("SUBSCRIBE a", "OK")
    }
    3 => {
      @class.unsubscribe(group, "a")
      ("UNSUBSCRIBE a", "OK")
    }
    4 => ("PROGRESS a", @class.progress("a", [group], group))
    else => (@pick(["PUBLISHED a 1 2", "a PUBLISH"]), "unknown")
  }
}

// Has the model send a group any batch that it's owed, and returns the lines.
fn Lesson.push_news(edit self, group: Str) -> List<Text> {
  lines = @class.take_news(group, group)
  @class.hear(group, lines)
  lines
}
