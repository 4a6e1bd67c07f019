// These tests run the real main on a simulated network, disk and clock.
import tasks
import server/scenarios { checkpoint, send_sigterm, set_disk_fault, write_bytes }
import ./scenes/helpers/broker {
  enroll, ok_repeat, on_slow_disk, outcome_of, receive, record_of, restart, send, sign_in_teacher,
  start_broker, teacher_token, teacher_view, token_in, with_broker, with_machine,
  without_explanation,
}
import ./scenes/helpers/classes {
  both_overall, class_groups, finish_anns_titration, first_titres, independent_titre, mass_results,
  mistaken_links, titre_after_mass, with_bos_titre, with_class, with_mistaken_link, with_titration,
  with_titres_seen,
}

with scenarios

// ## Connections

test "a first line that doesn't sign in closes the connection, and later lines aren't run" {
  with_broker(() => {
    (line, expected) = each(
      ("EXPERIMENTS", "ERR sign_in sign in first\n"),
      ("HELLO invented guess", "ERR bad_token that token isn't valid\n"),
      ("TEACHER guess", "ERR bad_token that token isn't valid\n"),
    )
    reply = write_bytes("stranger", "{line}\nEXPERIMENT density 1 g\n", 1s)
    expect reply.bytes() == expected and reply.is_closed()
    expect send("teacher", "EXPERIMENTS") == "OK"
  })
}

test "the broker won't start with a teacher's token that's short enough to guess" {
  (size, exit_codes): (Size, List<Int>) = each((15, [2]), (16, []))
  with_machine(() => {
    since = checkpoint()
    start_broker("x".repeat(size))
    scenarios.wait(1s)
    expect since.exit_codes() == exit_codes
  })
}

test "the broker won't start with a teacher's token that no line can carry" {
  token = each(Text("correct horse battery staple"), "x".repeat(1_017))
  with_machine(() => {
    since = checkpoint()
    start_broker(token)
    scenarios.wait(1s)
    expect since.exit_codes() == [2]
  })
}

test "if the broker starts, its teacher can sign in, and one word that fits a line will do" {
  set_time_limit(120s)
  middles: List<Text> =
    List.filled_by(255, i => "{Char(u8(i + 1))}") + List.filled_by(20, i => "x".repeat(990 + i))
  token = "teacher-{each(middles)}-a-token"
  with_machine(() => {
    since = checkpoint()
    start_broker(token)
    scenarios.wait(1s)
    if since.exit_codes().is_empty() {
      expect send("teacher", "TEACHER {token}") == "OK"
    } else {
      expect since.exit_codes() == [2]
      expect token.size > 1_016 or token.bytes.any(byte => byte <= ' ' or byte == 0x7f)
    }
  })
}

test "typing mistakes don't end a connection that has signed in" {
  with_broker(() => {
    expect outcome_of("teacher", "EXPERIMNETS") == "unknown"
    expect write_bytes("teacher", [0xff, '\n'], 1s).bytes().starts_with("ERR unknown")
    expect send("teacher", "\r\n  experiments \r") == "OK"
  })
}

test "a line that's too long ends the connection" {
  with_broker(() => {
    expect outcome_of("teacher", "x".repeat(1_025)) == "too_long"
  })
}

test "a group can stop in the middle of a line to read its instrument" {
  with_class(() => {
    _ = write_bytes("ann", "PUBLISH mass 1 ", 1s)
    scenarios.wait(2m)
    expect send("ann", "2.5") == "OK"
  })
}

test "a stranger can't stretch its minute to sign in by sending a byte now and then" {
  with_broker(() => {
    expect not write_bytes("stranger", "T", 40s).is_closed()
    expect write_bytes("stranger", "E", 40s).is_closed()
  })
}

test "wherever a client pauses, it's cut off only if it hasn't signed in after a minute" {
  set_time_limit(120s)
  greeting = "TEACHER {teacher_token}\n"
  typed = "{greeting}EXPERIMENTS\n"
  at = each(0..typed.size)
  pause = each(20s, 40s, 3m)
  with_broker(() => {
    _ = write_bytes("typist", "", 30s)
    early = write_bytes("typist", typed[..at], 1s).bytes()
    scenarios.wait(pause)
    late = write_bytes("typist", typed[at..], 1s)

    is_too_slow = at < greeting.size and 30s + pause > 1m
    expect late.is_closed() == is_too_slow
    expect early + late.bytes() == if is_too_slow { "" } else { "OK\nOK\n" }
  })
}

test "a shutdown doesn't wait for an idle client" {
  with_broker(() => {
    since = checkpoint()
    send_sigterm()
    expect since.exit_codes() == [0]
    expect checkpoint().at - since.at < 1000
  })
}

test "a broker whose disk is full still starts, and shows its links" {
  with_mistaken_link(() => {
    set_disk_fault(:full)
    restart()
    expect send("teacher", "LINKS") == mistaken_links
    expect send("teacher", "SUBSCRIBE titre") == "OK\n{titre_after_mass}"
  })
}

// ## Experiments

test "the teacher's experiments survive a power failure" {
  with_broker(() => {
    expect send("teacher", "EXPERIMENT titre 0.05 mL") == "OK"
    expect send("teacher", "EXPERIMENT boiling 10 °C") == "OK"

    restart()
    expect send("teacher", "EXPERIMENTS")
      == "EXPERIMENT boiling 10 °C\nEXPERIMENT titre 0.05 mL\nOK"
  })
}

test "an experiment needs a new name, a step and a printable unit" {
  with_broker(() => {
    expect send("teacher", "EXPERIMENT titre 0.05 mL") == "OK"
    expect outcome_of("teacher", "EXPERIMENT titre 0.1 mL") == "exists"
    expect outcome_of("teacher", "EXPERIMENT Mass 0.1 g") == "bad_name"
    expect outcome_of("teacher", "EXPERIMENT mass 0.1 g\u{1b}[2J") == "bad_unit"
    for step in ["0", "-1", "1e-10", "2e9", "fine"] {
      expect outcome_of("teacher", "EXPERIMENT mass {step} g") == "bad_step"
    }
  })
}

// ## Groups

test "a group's token signs in that group alone" {
  with_broker(() => {
    token = enroll("ann")
    expect token.size == 32  // Nothing throttles guesses at it.
    _ = enroll("bo")
    expect outcome_of("first", "HELLO bo {token}") == "bad_token"
    expect outcome_of("second", "TEACHER {token}") == "bad_token"
    expect send("third", "HELLO ann {token}") == "OK"
  })
}

test "every character of a group's token matters" {
  with_broker(() => {
    token = enroll("ann")
    var guesses: List<Text> = ["{token}0", token[1..], token[..token.size - 1]]
    for at in 0..token.size {
      guesses.push("{token[..at]}{if token[at] == '0' { 1 } else { 0 }}{token[at + 1..]}")
    }

    for at, guess in guesses {
      expect outcome_of("guesser-{at}", "HELLO ann {guess}") == "bad_token"
    }
  })
}

test "a group can't run the teacher's commands" {
  with_broker(() => {
    _ = enroll("ann")
    for line in [
      "GROUP puppet",
      "TOKEN ann",
      "EXPERIMENT mass 1 g",
      "REQUIRE a 2",
      "LINK a b",
      "UNLINK a",
      "UNLINK a b",
      "LINKS",
      "RECORD a",
    ] {
      expect outcome_of("ann", line) == "teacher_only"
    }
  })
}

test "a new token shuts out the old one, even on an open connection" {
  with_broker(() => {
    old_token = enroll("ann")
    new_token = token_in(send("teacher", "TOKEN ann"))
    goodbye = write_bytes("ann", "", 1s)
    expect goodbye.bytes() == "ERR bad_token that token isn't valid\n" and goodbye.is_closed()
    expect outcome_of("thief", "HELLO ann {old_token}") == "bad_token"
    expect send("owner", "HELLO ann {new_token}") == "OK"
    expect outcome_of("teacher", "TOKEN nobody") == "no_group"
  })
}

test "a token that's being replaced can't commit a value behind the replacement" {
  with_class(() => {
    expect send("ann", "PUBLISH mass 1 2.5") == "OK"

    // Until the new token is on disk, the connection's own check still passes.
    on_slow_disk(() => {
      expect send("teacher", "TOKEN ann") == ""
      expect send("ann", each("PUBLISH mass 2 9", "CORRECT mass 1 9 sabotage")) == ""
    })

    expect receive("teacher").starts_with("OK ")
    expect receive("ann").starts_with("ERR bad_token")
    expect record_of("mass") == ["ann 1 2.5 g independent"]
  })
}

test "when a name is enrolled twice at once, only one token is given out" {
  with_broker(() => {
    sign_in_teacher("assistant")
    replies = simulate(only: [], () => {
      tasks.map(["teacher", "assistant"], connection => outcome_of(connection, "GROUP ann"))
    }).sorted()

    expect replies[1] == "exists"
    expect send("ann", "HELLO ann {token_in(replies[0])}") == "OK"
  })
}

test "a group's connections are limited, and closing one makes room" {
  with_broker(() => {
    token = enroll("ann")
    replies = tasks.map_index(16, i => outcome_of("laptop-{i}", "HELLO ann {token}"))
    expect replies.sorted() == List.filled(15, Text("OK")) + [Text("crowded")]
    _ = enroll("bo")

    scenarios.close("ann")
    expect receive("bo") == ""
    expect send("phone", "HELLO ann {token}") == "OK"
  })
}

// ## Subscribing

test "a subscriber hears nothing until it publishes, and then hears everything" {
  with_class(() => {
    expect send("ann", "SUBSCRIBE mass") == "OK"
    expect send("cy", "PUBLISH mass 1 2.46") == "OK"
    expect receive("ann") == ""

    expect send("ann", "PUBLISH mass 1 2.7") == """
      OK
      RESULT mass cy 1 2.5 g independent
      RESULT mass ann 1 2.7 g independent
      SUMMARY mass class n=2 median=2.6 spread=0.2 g
      SUMMARY mass independent n=2 median=2.6 spread=0.2 g
      """

    expect send("bo", "PUBLISH mass 1 3") == "OK"
    expect receive("ann") == """
      RESULT mass bo 1 3.0 g independent
      SUMMARY mass class n=3 median=2.7 spread=0.5 g
      SUMMARY mass independent n=3 median=2.7 spread=0.5 g
      """

    expect receive("cy") == ""
  })
}

test "neither a rejected trial nor one in another experiment opens the results" {
  with_class(() => {
    expect send("teacher", "EXPERIMENT mass-2 0.1 g") == "OK"
    expect send("bo", "PUBLISH mass 1 2.5") == "OK"
    expect send("ann", "SUBSCRIBE mass") == "OK"
    expect outcome_of("ann", "PUBLISH mass 2 2.5") == "out_of_order"
    expect send("ann", "PUBLISH mass-2 1 2.5") == "OK"
    expect receive("ann") == ""
  })
}

test "the teacher sees results without publishing, until unsubscribing" {
  with_class(() => {
    expect outcome_of("teacher", "SUBSCRIBE volume") == "no_experiment"
    expect send("teacher", "SUBSCRIBE mass") == "OK"
    expect send("ann", "PUBLISH mass 1 2.5") == "OK"
    expect receive("teacher").lines()[0] == "RESULT mass ann 1 2.5 g independent"

    expect send("teacher", "UNSUBSCRIBE mass") == "OK"
    expect send("bo", "PUBLISH mass 1 2.5") == "OK"
    expect receive("teacher") == ""
  })
}

// ## Independence

test "a trial that follows the sight of another group's result isn't independent" {
  with_class(() => {
    expect send("bo", "PUBLISH mass 1 2.0") == "OK"
    expect send("ann", "PUBLISH mass 1 3.0") == "OK"
    expect send("ann", "PUBLISH mass 2 3.2") == "OK"
    expect send("ann", "SUBSCRIBE mass").contains("RESULT mass bo")
    expect send("ann", "PUBLISH mass 3 2.1") == """
      OK
      RESULT mass ann 3 2.1 g after=mass
      SUMMARY mass class n=4 median=2.6 spread=1.0 g
      SUMMARY mass independent n=3 median=3.0 spread=1.2 g
      """
  })
}

test "a group's own results reveal nothing, but the first that's pushed from another does" {
  with_class(() => {
    expect send("ann", "SUBSCRIBE mass") == "OK"
    expect send("ann", "PUBLISH mass 1 3.0").contains("RESULT mass ann 1 3.0 g independent")
    expect send("ann", "PUBLISH mass 2 3.0").contains("RESULT mass ann 2 3.0 g independent")
    expect send("bo", "PUBLISH mass 1 2.0") == "OK"
    expect send("ann", "PUBLISH mass 3 2.0").contains("RESULT mass ann 3 2.0 g after=mass")
  })
}

test "a group that has left isn't counted as seeing what comes later" {
  with_class(() => {
    token = enroll("di")
    expect send("di", "PUBLISH mass 1 3.0") == "OK"
    expect send("di", "SUBSCRIBE mass").starts_with("OK\nRESULT mass di")
    scenarios.close("di")
    expect send("bo", "PUBLISH mass 1 2.0") == "OK"
    expect send("di", "HELLO di {token}\nPUBLISH mass 2 3.1") == "OK\nOK"
    expect teacher_view("mass").has("RESULT mass di 2 3.1 g independent")
  })
}

test "setting the clock back doesn't make a late trial independent, and the record shows it" {
  with_class(() => {
    for group in ["bo", "ann"] { expect send(group, "PUBLISH mass 1 2.0") == "OK" }
    expect send("ann", "SUBSCRIBE mass").contains("RESULT mass bo")
    scenarios.move_clock(-48h)
    expect send("ann", "PUBLISH mass 2 2.04").contains("RESULT mass ann 2 2.0 g after=mass")

    expect record_of("mass")
      == ["bo 1 2 g independent", "ann 1 2 g independent", "ann 2 2.04 g after=mass"]
    expect send("teacher", "RECORD mass").lines().map(line => Text(line.first_bytes(16)))
      == ["ENTRY 2027-03-01", "ENTRY 2027-03-01", "ENTRY 2027-02-27", "OK"]
  })
}

test "a sighting that can't be saved sends no result" {
  with_class(() => {
    for group in ["ann", "bo"] { expect send(group, "PUBLISH mass 1 2.0") == "OK" }
    set_disk_fault(:full)
    expect send("ann", "SUBSCRIBE mass")
      == "OK\nERR down the broker can't save, so reconnect and send that again"
  })
}

test "while one laptop's sighting is being saved, the group's other laptop is sent nothing" {
  with_class(() => {
    expect send("laptop", "HELLO di {enroll("di")}") == "OK"
    expect send("bo", "PUBLISH mass 1 2.0") == "OK"
    expect send("di", "PUBLISH mass 1 3.0") == "OK"
    on_slow_disk(() => {
      for connection in ["di", "laptop"] { expect send(connection, "SUBSCRIBE mass") == "OK" }
      expect receive("di") == "" and receive("laptop") == ""
    })

    for connection in ["di", "laptop"] { expect receive(connection).starts_with("RESULT mass bo") }
  })
}

// This runs many times, with a crash, a power loss or a bad disk at each step in turn.
test "whatever fails, a confirmed trial is kept, and what was seen is remembered" {
  with_class(() => {
    token = enroll("di")
    expect send("bo", "PUBLISH mass 1 2.0") == "OK"
    expect send("di", "SUBSCRIBE mass") == "OK"
    heard = simulate(() => "{send("di", "PUBLISH mass 1 3.0")}\n{receive("di")}")

    restart()
    is_kept = teacher_view("mass").has("RESULT mass di 1 3.0 g independent")
    if heard.starts_with("OK") { expect is_kept }

    expect send("laptop", "HELLO di {token}") == "OK"
    expect send("laptop", "PUBLISH mass 1 3.0") == if is_kept { ok_repeat } else { "OK" }
    expect send("laptop", "PUBLISH mass 2 2.0") == "OK"
    view = teacher_view("mass")
    expect view.has("SUMMARY mass class n=3 median=2.0 spread=1.0 g")
    if heard.contains("RESULT") { expect view.has("RESULT mass di 2 2.0 g after=mass") }
  })
}

test "when two subscribers publish at once, each is independent and hears of the other once" {
  with_class(() => {
    for group in ["ann", "bo"] { expect send(group, "SUBSCRIBE mass") == "OK" }
    heard = simulate(only: [], () => {
      tasks.map(["ann", "bo"], group => "{send(group, "PUBLISH mass 1 2.0")}\n{receive(group)}")
    })

    for text in heard {
      expect text.lines().filter(line => line.starts_with("RESULT")).sorted()
        == ["RESULT mass ann 1 2.0 g independent", "RESULT mass bo 1 2.0 g independent"]
    }
  })
}
