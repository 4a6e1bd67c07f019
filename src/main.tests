// These tests run the real main on a simulated network, disk and clock.
import tasks
import server/scenarios { checkpoint, send_sigterm, set_disk_fault, write_bytes }
import ./scenes/helpers/broker {
  enroll, ok_repeat, on_slow_disk, outcome_of, receive, record_of, restart, send, sign_in_teacher,
  start_broker, teacher_token, teacher_view, token_in, with_broker, with_machine,
  without_explanation,
}
import ./scenes/helpers/classes {
  both_overall, class_groups, finish_anns_titration, first_titres, independent_titre, mass_results,
  mistaken_links, titre_after_mass, with_bos_titre, with_class, with_mistaken_link, with_titration,
  with_titres_seen,
}

with scenarios

// ## Connections

test "a first line that doesn't sign in closes the connection, and later lines aren't run" {
  with_broker(() => {
    (line, expected) = each(
      ("EXPERIMENTS", "ERR sign_in sign in first\n"),
      ("HELLO invented guess", "ERR bad_token that token isn't valid\n"),
      ("TEACHER guess", "ERR bad_token that token isn't valid\n"),
    )
    reply = write_bytes("stranger", "{line}\nEXPERIMENT density 1 g\n", 1s)
    expect reply.bytes() == expected and reply.is_closed()
    expect send("teacher", "EXPERIMENTS") == "OK"
  })
}

test "the broker won't start with a teacher's token that's short enough to guess" {
  (size, exit_codes): (Size, List<Int>) = each((15, [2]), (16, []))
  with_machine(() => {
    since = checkpoint()
    start_broker("x".repeat(size))
    scenarios.wait(1s)
    expect since.exit_codes() == exit_codes
  })
}

test "the broker won't start with a teacher's token that no line can carry" {
  token = each(Text("correct horse battery staple"), "x".repeat(1_017))
  with_machine(() => {
    since = checkpoint()
    start_broker(token)
    scenarios.wait(1s)
    expect since.exit_codes() == [2]
  })
}

test "if the broker starts, its teacher can sign in, and one word that fits a line will do" {
  set_time_limit(120s)
  middles: List<Text> =
    List.filled_by(255, i => "{Char(u8(i + 1))}") + List.filled_by(20, i => "x".repeat(990 + i))
  token = "teacher-{each(middles)}-a-token"
  with_machine(() => {
    since = checkpoint()
    start_broker(token)
    scenarios.wait(1s)
    if since.exit_codes().is_empty() {
      expect send("teacher", "TEACHER {token}") == "OK"
    } else {
      expect since.exit_codes() == [2]
      expect token.size > 1_016 or token.bytes.any(byte => byte <= ' ' or byte == 0x7f)
    }
  })
}

test "typing mistakes don't end a connection that has signed in" {
  with_broker(() => {
    expect outcome_of("teacher", "EXPERIMNETS") == "unknown"
    expect write_bytes("teacher", [0xff, '\n'], 1s).bytes().starts_with("ERR unknown")
    expect send("teacher", "\r\n  experiments \r") == "OK"
  })
}

test "a line that's too long ends the connection" {
  with_broker(() => {
    expect outcome_of("teacher", "x".repeat(1_025)) == "too_long"
  })
}

test "a group can stop in the middle of a line to read its instrument" {
  with_class(() => {
    _ = write_bytes("ann", "PUBLISH mass 1 ", 1s)
    scenarios.wait(2m)
    expect send("ann", "2.5") == "OK"
  })
}

test "a stranger can't stretch its minute to sign in by sending a byte now and then" {
  with_broker(() => {
    expect not write_bytes("stranger", "T", 40s).is_closed()
    expect write_bytes("stranger", "E", 40s).is_closed()
  })
}

test "wherever a client pauses, it's cut off only if it hasn't signed in after a minute" {
  set_time_limit(120s)
  greeting = "TEACHER {teacher_token}\n"
  typed = "{greeting}EXPERIMENTS\n"
  at = each(0..typed.size)
  pause = each(20s, 40s, 3m)
  with_broker(() => {
    _ = write_bytes("typist", "", 30s)
    early = write_bytes("typist", typed[..at], 1s).bytes()
    scenarios.wait(pause)
    late = write_bytes("typist", typed[at..], 1s)

    is_too_slow = at < greeting.size and 30s + pause > 1m
    expect late.is_closed() == is_too_slow
    expect early + late.bytes() == if is_too_slow { "" } else { "OK\nOK\n" }
  })
}

test "a shutdown doesn't wait for an idle client" {
  with_broker(() => {
    since = checkpoint()
    send_sigterm()
    expect since.exit_codes() == [0]
    expect checkpoint().at - since.at < 1000
  })
}

test "a broker whose disk is full still starts, and shows its links" {
  with_mistaken_link(() => {
    set_disk_fault(:full)
    restart()
    expect send("teacher", "LINKS") == mistaken_links
    expect send("teacher", "SUBSCRIBE titre") == "OK\n{titre_after_mass}"
  })
}

// ## Experiments

test "the teacher's experiments survive a power failure" {
  with_broker(() => {
    expect send("teacher", "EXPERIMENT titre 0.05 mL") == "OK"
    expect send("teacher", "EXPERIMENT boiling 10 °C") == "OK"

    restart()
    expect send("teacher", "EXPERIMENTS")
      == "EXPERIMENT boiling 10 °C\nEXPERIMENT titre 0.05 mL\nOK"
  })
}

test "an experiment needs a new name, a step and a printable unit" {
  with_broker(() => {
    expect send("teacher", "EXPERIMENT titre 0.05 mL") == "OK"
    expect outcome_of("teacher", "EXPERIMENT titre 0.1 mL") == "exists"
    expect outcome_of("teacher", "EXPERIMENT Mass 0.1 g") == "bad_name"
    expect outcome_of("teacher", "EXPERIMENT mass 0.1 g\u{1b}[2J") == "bad_unit"
    for step in ["0", "-1", "1e-10", "2e9", "fine"] {
      expect outcome_of("teacher", "EXPERIMENT mass {step} g") == "bad_step"
    }
  })
}

// ## Groups

test "a group's token signs in that group alone" {
  with_broker(() => {
    token = enroll("ann")
    expect token.size == 32  // Nothing throttles guesses at it.
    _ = enroll("bo")
    expect outcome_of("first", "HELLO bo {token}") == "bad_token"
    expect outcome_of("second", "TEACHER {token}") == "bad_token"
    expect send("third", "HELLO ann {token}") == "OK"
  })
}

test "every character of a group's token matters" {
  with_broker(() => {
    token = enroll("ann")
    var guesses: List<Text> = ["{token}0", token[1..], token[..token.size - 1]]
    for at in 0..token.size {
      guesses.push("{token[..at]}{if token[at] == '0' { 1 } else { 0 }}{token[at + 1..]}")
    }

    for at, guess in guesses {
      expect outcome_of("guesser-{at}", "HELLO ann {guess}") == "bad_token"
    }
  })
}

test "a group can't run the teacher's commands" {
  with_broker(() => {
    _ = enroll("ann")
    for line in [
      "GROUP puppet",
      "TOKEN ann",
      "EXPERIMENT mass 1 g",
      "REQUIRE a 2",
      "LINK a b",
      "UNLINK a",
      "UNLINK a b",
      "LINKS",
      "RECORD a",
    ] {
      expect outcome_of("ann", line) == "teacher_only"
    }
  })
}

test "a new token shuts out the old one, even on an open connection" {
  with_broker(() => {
    old_token = enroll("ann")
    new_token = token_in(send("teacher", "TOKEN ann"))
    goodbye = write_bytes("ann", "", 1s)
    expect goodbye.bytes() == "ERR bad_token that token isn't valid\n" and goodbye.is_closed()
    expect outcome_of("thief", "HELLO ann {old_token}") == "bad_token"
    expect send("owner", "HELLO ann {new_token}") == "OK"
    expect outcome_of("teacher", "TOKEN nobody") == "no_group"
  })
}

test "a token that's being replaced can't commit a value behind the replacement" {
  with_class(() => {
    expect send("ann", "PUBLISH mass 1 2.5") == "OK"

    // Until the new token is on disk, the connection's own check still passes.
    on_slow_disk(() => {
      expect send("teacher", "TOKEN ann") == ""
      expect send("ann", each("PUBLISH mass 2 9", "CORRECT mass 1 9 sabotage")) == ""
    })

    expect receive("teacher").starts_with("OK ")
    expect receive("ann").starts_with("ERR bad_token")
    expect record_of("mass") == ["ann 1 2.5 g independent"]
  })
}

test "when a name is enrolled twice at once, only one token is given out" {
  with_broker(() => {
    sign_in_teacher("assistant")
    replies = simulate(only: [], () => {
      tasks.map(["teacher", "assistant"], connection => outcome_of(connection, "GROUP ann"))
    }).sorted()

    expect replies[1] == "exists"
    expect send("ann", "HELLO ann {token_in(replies[0])}") == "OK"
  })
}

test "a group's connections are limited, and closing one makes room" {
  with_broker(() => {
    token = enroll("ann")
    replies = tasks.map_index(16, i => outcome_of("laptop-{i}", "HELLO ann {token}"))
    expect replies.sorted() == List.filled(15, Text("OK")) + [Text("crowded")]
    _ = enroll("bo")

    scenarios.close("ann")
    expect receive("bo") == ""
    expect send("phone", "HELLO ann {token}") == "OK"
  })
}

// ## Subscribing

test "a subscriber hears nothing until it publishes, and then hears everything" {
  with_class(() => {
    expect send("ann", "SUBSCRIBE mass") == "OK"
    expect send("cy", "PUBLISH mass 1 2.46") == "OK"
    expect receive("ann") == ""

    expect send("ann", "PUBLISH mass 1 2.7") == """
      OK
      RESULT mass cy 1 2.5 g independent
      RESULT mass ann 1 2.7 g independent
      SUMMARY mass class n=2 median=2.6 spread=0.2 g
      SUMMARY mass independent n=2 median=2.6 spread=0.2 g
      """

    expect send("bo", "PUBLISH mass 1 3") == "OK"
    expect receive("ann") == """
      RESULT mass bo 1 3.0 g independent
      SUMMARY mass class n=3 median=2.7 spread=0.5 g
      SUMMARY mass independent n=3 median=2.7 spread=0.5 g
      """

    expect receive("cy") == ""
  })
}

test "neither a rejected trial nor one in another experiment opens the results" {
  with_class(() => {
    expect send("teacher", "EXPERIMENT mass-2 0.1 g") == "OK"
    expect send("bo", "PUBLISH mass 1 2.5") == "OK"
    expect send("ann", "SUBSCRIBE mass") == "OK"
    expect outcome_of("ann", "PUBLISH mass 2 2.5") == "out_of_order"
    expect send("ann", "PUBLISH mass-2 1 2.5") == "OK"
    expect receive("ann") == ""
  })
}

test "the teacher sees results without publishing, until unsubscribing" {
  with_class(() => {
    expect outcome_of("teacher", "SUBSCRIBE volume") == "no_experiment"
    expect send("teacher", "SUBSCRIBE mass") == "OK"
    expect send("ann", "PUBLISH mass 1 2.5") == "OK"
    expect receive("teacher").lines()[0] == "RESULT mass ann 1 2.5 g independent"

    expect send("teacher", "UNSUBSCRIBE mass") == "OK"
    expect send("bo", "PUBLISH mass 1 2.5") == "OK"
    expect receive("teacher") == ""
  })
}

// ## Independence

test "a trial that follows the sight of another group's result isn't independent" {
  with_class(() => {
    expect send("bo", "PUBLISH mass 1 2.0") == "OK"
    expect send("ann", "PUBLISH mass 1 3.0") == "OK"
    expect send("ann", "PUBLISH mass 2 3.2") == "OK"
    expect send("ann", "SUBSCRIBE mass").contains("RESULT mass bo")
    expect send("ann", "PUBLISH mass 3 2.1") == """
      OK
      RESULT mass ann 3 2.1 g after=mass
      SUMMARY mass class n=4 median=2.6 spread=1.0 g
      SUMMARY mass independent n=3 median=3.0 spread=1.2 g
      """
  })
}

test "a group's own results reveal nothing, but the first that's pushed from another does" {
  with_class(() => {
    expect send("ann", "SUBSCRIBE mass") == "OK"
    expect send("ann", "PUBLISH mass 1 3.0").contains("RESULT mass ann 1 3.0 g independent")
    expect send("ann", "PUBLISH mass 2 3.0").contains("RESULT mass ann 2 3.0 g independent")
    expect send("bo", "PUBLISH mass 1 2.0") == "OK"
    expect send("ann", "PUBLISH mass 3 2.0").contains("RESULT mass ann 3 2.0 g after=mass")
  })
}

test "a group that has left isn't counted as seeing what comes later" {
  with_class(() => {
    token = enroll("di")
    expect send("di", "PUBLISH mass 1 3.0") == "OK"
    expect send("di", "SUBSCRIBE mass").starts_with("OK\nRESULT mass di")
    scenarios.close("di")
    expect send("bo", "PUBLISH mass 1 2.0") == "OK"
    expect send("di", "HELLO di {token}\nPUBLISH mass 2 3.1") == "OK\nOK"
    expect teacher_view("mass").has("RESULT mass di 2 3.1 g independent")
  })
}

test "setting the clock back doesn't make a late trial independent, and the record shows it" {
  with_class(() => {
    for group in ["bo", "ann"] { expect send(group, "PUBLISH mass 1 2.0") == "OK" }
    expect send("ann", "SUBSCRIBE mass").contains("RESULT mass bo")
    scenarios.move_clock(-48h)
    expect send("ann", "PUBLISH mass 2 2.04").contains("RESULT mass ann 2 2.0 g after=mass")

    expect record_of("mass")
      == ["bo 1 2 g independent", "ann 1 2 g independent", "ann 2 2.04 g after=mass"]
    expect send("teacher", "RECORD mass").lines().map(line => Text(line.first_bytes(16)))
      == ["ENTRY 2027-03-01", "ENTRY 2027-03-01", "ENTRY 2027-02-27", "OK"]
  })
}

test "a sighting that can't be saved sends no result" {
  with_class(() => {
    for group in ["ann", "bo"] { expect send(group, "PUBLISH mass 1 2.0") == "OK" }
    set_disk_fault(:full)
    expect send("ann", "SUBSCRIBE mass")
      == "OK\nERR down the broker can't save, so reconnect and send that again"
  })
}

test "while one laptop's sighting is being saved, the group's other laptop is sent nothing" {
  with_class(() => {
    expect send("laptop", "HELLO di {enroll("di")}") == "OK"
    expect send("bo", "PUBLISH mass 1 2.0") == "OK"
    expect send("di", "PUBLISH mass 1 3.0") == "OK"
    on_slow_disk(() => {
      for connection in ["di", "laptop"] { expect send(connection, "SUBSCRIBE mass") == "OK" }
      expect receive("di") == "" and receive("laptop") == ""
    })

    for connection in ["di", "laptop"] { expect receive(connection).starts_with("RESULT mass bo") }
  })
}

// This runs many times, with a crash, a power loss or a bad disk at each step in turn.
test "whatever fails, a confirmed trial is kept, and what was seen is remembered" {
  with_class(() => {
    token = enroll("di")
    expect send("bo", "PUBLISH mass 1 2.0") == "OK"
    expect send("di", "SUBSCRIBE mass") == "OK"
    heard = simulate(() => "{send("di", "PUBLISH mass 1 3.0")}\n{receive("di")}")

    restart()
    is_kept = teacher_view("mass").has("RESULT mass di 1 3.0 g independent")
    if heard.starts_with("OK") { expect is_kept }

    expect send("laptop", "HELLO di {token}") == "OK"
    expect send("laptop", "PUBLISH mass 1 3.0") == if is_kept { ok_repeat } else { "OK" }
    expect send("laptop", "PUBLISH mass 2 2.0") == "OK"
    view = teacher_view("mass")
    expect view.has("SUMMARY mass class n=3 median=2.0 spread=1.0 g")
    if heard.contains("RESULT") { expect view.has("RESULT mass di 2 2.0 g after=mass") }
  })
}

test "when two subscribers publish at once, each is independent and hears of the other once" {
  with_class(() => {
    for group in ["ann", "bo"] { expect send(group, "SUBSCRIBE mass") == "OK" }
    heard = simulate(only: [], () => {
      tasks.map(["ann", "bo"], group => "{send(group, "PUBLISH mass 1 2.0")}\n{receive(group)}")
    })

    for text in heard {
      expect text.lines().filter(line => line.starts_with("RESULT")).sorted()
        == ["RESULT mass ann 1 2.0 g independent", "RESULT mass bo 1 2.0 g independent"]
    }
  })
}

// ## Several trials

test "the last required trial opens the results, and a repeat or a correction doesn't" {
  with_titration(_ => finish_anns_titration())
}

test "REQUIRE needs the teacher, an experiment and a number from 1 to 50" {
  with_titration(_ => {
    for count in ["0", "51", "two"] {
      expect outcome_of("teacher", "REQUIRE titre {count}") == "bad_trial"
    }

    expect outcome_of("teacher", "REQUIRE nope 2") == "no_experiment"
    expect outcome_of("ann", "REQUIRE titre 1") == "teacher_only"
    expect send("teacher", "REQUIRE titre 1\nREQUIRE conc 50") == "OK\nOK"
    expect send("di", "EXPERIMENTS") == """
      EXPERIMENT conc 0.05 mM trials=50 linked=titre
      EXPERIMENT titre 0.05 mL linked=conc
      OK
      """
  })
}

test "the required number and each group's progress survive a restart" {
  with_titration(tokens => {
    finish_anns_titration()
    restart()
    expect send("teacher", "EXPERIMENTS") == """
      EXPERIMENT conc 0.05 mM linked=titre
      EXPERIMENT titre 0.05 mL trials=3 linked=conc
      OK
      """

    expect send("laptop", "HELLO ann {tokens["ann"]}") == "OK"
    expect send("laptop", "PROGRESS conc")
      == "PROGRESS conc ann trials=0/1 closed after=titre off=none mM\nOK"
    expect send("teacher", "PROGRESS titre") == """
      PROGRESS titre ann trials=4/3 open after=titre off=-0.05 mL
      PROGRESS titre bo trials=3/3 open independent off=0.00 mL
      PROGRESS titre cy trials=1/3 closed independent off=0.80 mL
      PROGRESS titre di trials=0/3 closed independent off=none mL
      OK
      """
  })
}

test "a group's PROGRESS has only its own line, and isn't a sighting" {
  with_titration(_ => {
    expect outcome_of(each("teacher", "bo"), "PROGRESS nope") == "no_experiment"
    expect send("bo", "PROGRESS titre")
      == "PROGRESS titre bo trials=3/3 open independent off=none mL\nOK"
    expect send("bo", "PUBLISH titre 4 24") == "OK"
    expect record_of("titre").last() == "bo 4 24 mL independent"
  })
}

test "lowering the number opens the results at once, and they stay open to a group that saw them" {
  with_titration(_ => {
    expect send("teacher", "REQUIRE titre 2") == "OK"
    expect receive("ann") == """
      {first_titres}
      SUMMARY titre class n=6 median=24.50 spread=0.80 mL
      SUMMARY titre independent n=6 median=24.50 spread=0.80 mL
      """

    expect send("teacher", "REQUIRE titre 4") == "OK"
    expect send("teacher", "PROGRESS titre") == """
      PROGRESS titre ann trials=2/4 open after=titre off=-0.05 mL
      PROGRESS titre bo trials=3/4 closed independent off=-0.30 mL
      PROGRESS titre cy trials=1/4 closed independent off=0.50 mL
      PROGRESS titre di trials=0/4 closed independent off=none mL
      OK
      """

    expect outcome_of("bo", "COMPARE titre") == "not_open"
    expect send("ann", "COMPARE titre")
      == both_overall("titre", "groups=0 median=none spread=none mL")
    expect send("bo", "SUBSCRIBE titre") == "OK"
    expect send("cy", "PUBLISH titre 2 24.30") == "OK"
    expect receive("ann").starts_with("RESULT titre cy 2 24.30 mL independent\nSUMMARY")
    expect receive("bo") == ""
  })
}

// Has di hear its own first trial in conc, which the teacher then closes by requiring a second.
fn close_conc_to_di() {
  expect send("di", "SUBSCRIBE conc") == "OK"
  expect send("di", "PUBLISH conc 1 5.00") == "OK\n{first_conc}"
  expect send("teacher", "REQUIRE conc 2") == "OK"
}

const first_conc = """
  RESULT conc di 1 5.00 mM independent
  SUMMARY conc class n=1 median=5.00 spread=none mM
  SUMMARY conc independent n=1 median=5.00 spread=none mM
  """

test "raising the number silences a subscription, which later gets just what it missed" {
  with_titration(_ => {
    close_conc_to_di()
    expect send("cy", "PUBLISH conc 1 5.20") == "OK"
    expect receive("di") == ""
    expect send("di", "PUBLISH conc 2 5.10") == """
      OK
      RESULT conc cy 1 5.20 mM independent
      RESULT conc di 2 5.10 mM independent
      SUMMARY conc class n=3 median=5.10 spread=0.20 mM
      SUMMARY conc independent n=3 median=5.10 spread=0.20 mM
      """
  })
}

test "a subscriber that missed no value gets a batch on opening only if the links changed" {
  with_titration(_ => {
    close_conc_to_di()
    is_relinked = each(false, true)
    if is_relinked { expect send("teacher", "UNLINK conc") == "OK" }
    expect receive("di") == ""
    expect send("teacher", "REQUIRE conc 1") == "OK"
    expect receive("di") == if is_relinked { first_conc } else { "" }
  })
}

// ## Comparing groups

const bos_bench = "BENCH titre bo n=3 median=24.20 independent_n=3 independent_median=24.20 mL"

test "each group has one vote in a comparison, and a nudge moves only the class's side" {
  with_titration(_ => {
    finish_anns_titration()
    for trial in 2..=15 { expect send("cy", "PUBLISH titre {trial} 30") == "OK" }
    expect receive("ann").contains("SUMMARY titre class n=22 median=30.00 spread=5.20 mL")

    for (median, overall) in [
      ("24.15", "median=24.20 spread=5.85"),
      ("24.25", "median=24.25 spread=5.80"),
    ] {
      expect send("teacher", "COMPARE titre") == """
        BENCH titre ann n=4 median={median} independent_n=3 independent_median=24.10 mL
        {bos_bench}
        BENCH titre cy n=15 median=30.00 independent_n=15 independent_median=30.00 mL
        OVERALL titre class groups=3 {overall} mL
        OVERALL titre independent groups=3 median=24.20 spread=5.90 mL
        OK
        """

      expect send("ann", "CORRECT titre 3 24.30 misread").starts_with("OK")
    }
  })
}

fn finish_cys_titration() {
  expect send("cy", "PUBLISH titre 2 24.30\nPUBLISH titre 3 24.40") == "OK\nOK"
}

test "a comparison is a sighting exactly if it lists another group, and that outlasts a crash" {
  with_titration(tokens => {
    expect send("bo", "COMPARE titre")
      == "{bos_bench}\n{both_overall("titre", "groups=1 median=24.20 spread=none mL")}"
    expect send("bo", "PUBLISH conc 1 5.00") == "OK"
    finish_cys_titration()
    expect send("bo", "COMPARE titre") == """
      {bos_bench}
      BENCH titre cy n=3 median=24.40 independent_n=3 independent_median=24.40 mL
      {both_overall("titre", "groups=2 median=24.30 spread=0.20 mL")}
      """

    restart(:kill)
    scenarios.close("bo")
    expect send("bo", "HELLO bo {tokens["bo"]}\nPUBLISH conc 2 5.10") == "OK\nOK"
    expect record_of("conc") == ["bo 1 5 mM independent", "bo 2 5.1 mM after=titre"]
  })
}

test "a group with no independent value is listed, but left out of OVERALL independent" {
  with_titration(_ => {
    finish_anns_titration()
    expect send("ann", "PUBLISH conc 1 9") == "OK"
    expect send("di", "PUBLISH conc 1 5") == "OK"
    expect send("teacher", "COMPARE conc") == """
      BENCH conc ann n=1 median=9.00 independent_n=0 independent_median=none mM
      BENCH conc di n=1 median=5.00 independent_n=1 independent_median=5.00 mM
      OVERALL conc class groups=2 median=7.00 spread=4.00 mM
      OVERALL conc independent groups=1 median=5.00 spread=none mM
      OK
      """
  })
}

test "a comparison is rounded once, from the exact medians" {
  with_titration(_ => {
    zeros = each("", "0.00000000")
    expect outcome_of(each("teacher", "ann"), "COMPARE mass") == "no_experiment"
    expect send("teacher", "EXPERIMENT mass {zeros}1 g") == "OK"
    expect send("ann", "PUBLISH mass 1 {zeros}2\nPUBLISH mass 2 {zeros}3") == "OK\nOK"
    expect send("bo", "PUBLISH mass 1 {zeros}3") == "OK"
    expect send("teacher", "COMPARE mass") == """
      BENCH mass ann n=2 median={zeros}2 independent_n=2 independent_median={zeros}2 g
      BENCH mass bo n=1 median={zeros}3 independent_n=1 independent_median={zeros}3 g
      {both_overall("mass", "groups=2 median={zeros}3 spread={zeros}0 g")}
      """
  })
}

test "a comparison that lists another group isn't sent if its sighting can't be saved" {
  with_titration(_ => {
    finish_cys_titration()
    set_disk_fault(:full)
    expect outcome_of("bo", "COMPARE titre") == "down"
    expect send("teacher", "COMPARE titre").starts_with(bos_bench)
  })
}

test "while a comparison's sighting is being saved, neither of the group's laptops gets it" {
  with_titration(tokens => {
    finish_cys_titration()
    expect send("laptop", "HELLO bo {tokens["bo"]}") == "OK"
    on_slow_disk(() => {
      for connection in ["bo", "laptop"] { expect send(connection, "COMPARE titre") == "" }
    })

    for connection in ["bo", "laptop"] { expect receive(connection).contains("BENCH titre cy") }
  })
}

test "a comparison that's overtaken by the teacher shows no other group, and marks nobody" {
  with_titration(_ => {
    finish_cys_titration()
    expect send("bo", "PUBLISH titre 4 24.20") == "OK"
    (line, expected) = each(
      ("REQUIRE titre 4", "OVERALL titre class groups=1"),
      ("REQUIRE titre 5", "ERR not_open"),
      ("TOKEN bo", "ERR bad_token"),
    )

    // Until the teacher's change is on disk, bo's comparison seems to list cy.
    on_slow_disk(() => {
      expect send("teacher", line) == ""
      expect send("bo", "COMPARE titre") == ""
    })

    reply = receive("bo")
    expect reply.contains(expected) and not reply.contains("BENCH titre cy")
    expect receive("teacher").starts_with("OK")
    expect send("teacher", "PROGRESS titre").count("independent") == 4
  })
}

test "whatever fails, a comparison that was sent is remembered, and so is a confirmed REQUIRE" {
  with_titration(tokens => {
    finish_cys_titration()
    (heard, reply) =
      simulate(() => (send("bo", "COMPARE titre"), send("teacher", "REQUIRE titre 4")))

    restart()
    expect send("laptop", "HELLO bo {tokens["bo"]}\nPUBLISH conc 1 5") == "OK\nOK"
    if heard.contains("BENCH") { expect record_of("conc") == ["bo 1 5 mM after=titre"] }
    if reply == "OK" {
      expect send("teacher", "EXPERIMENTS").contains("mL trials=4")
    }
  })
}

test "when groups look just as the number rises, exactly those that saw a result are marked" {
  with_titration(_ => {
    finish_cys_titration()
    (compared, pushed, _) = simulate(
      only: [],
      () => tasks.all(
        () => send("bo", "COMPARE titre"),
        () => "{send("cy", "SUBSCRIBE titre")}\n{receive("cy")}",
        () => send("teacher", "REQUIRE titre 4"),
      ),
    )
    for (group, has_seen, off) in [
      ("bo", compared.contains("BENCH"), "-0.15"),
      ("cy", pushed.contains("RESULT"), "0.05"),
    ] {
      ending = if has_seen { "open after=titre off={off}" } else { "closed independent off=none" }
      expect send(group, "PROGRESS titre") == "PROGRESS titre {group} trials=3/4 {ending} mL\nOK"
    }
  })
}

// ## How far a group is from the class

const first_offsets = """
  PROGRESS titre ann trials=3/3 open after=titre off=-0.10 mL
  PROGRESS titre bo trials=3/3 open independent off=0.00 mL
  PROGRESS titre cy trials=1/3 closed independent off=0.80 mL
  PROGRESS titre di trials=0/3 closed independent off=none mL
  OK
  """

const corrected_offsets = """
  PROGRESS titre ann trials=3/3 open after=titre off=0.00 mL
  PROGRESS titre bo trials=3/3 open independent off=0.10 mL
  PROGRESS titre cy trials=1/3 closed independent off=-0.10 mL
  PROGRESS titre di trials=0/3 closed independent off=none mL
  OK
  """

// Returns the end of each line of a reply to PROGRESS, from just after "off=".
fn offsets(connection: Str, experiment: Str) -> List<Text> {
  reply = send(connection, "PROGRESS {experiment}")
  lines = reply.strip_suffix("OK") else panic("no progress in {reply}")
  lines.lines().map(line => Text(line.cut_text(" off=").1 else panic("no offset in {line}")))
}

test "the teacher gets every group's offset, finished or not, and ann gets its own" {
  with_titres_seen(_ => {
    expect send("teacher", "PROGRESS titre") == first_offsets
    expect send("ann", "PROGRESS titre")
      == "PROGRESS titre ann trials=3/3 open after=titre off=-0.10 mL\nOK"
  })
}

test "every offset follows a correction, and is the same after a restart" {
  with_titres_seen(tokens => {
    expect send("cy", "CORRECT titre 1 24.00 misread") == "OK"
    expect receive("ann").starts_with("CORRECTION titre cy")
    own = "PROGRESS titre ann trials=3/3 open after=titre off=0.00 mL\nOK"
    expect send("teacher", "PROGRESS titre") == corrected_offsets
    expect send("ann", "PROGRESS titre") == own

    restart()
    expect send("teacher", "PROGRESS titre") == corrected_offsets
    expect send("laptop", "HELLO ann {tokens["ann"]}\nPROGRESS titre") == "OK\n{own}"
  })
}

test "an experiment with no trials has no offsets" {
  with_titres_seen(_ => {
    expect send("teacher", "PROGRESS conc") == """
      PROGRESS conc ann trials=0/1 closed independent off=none mM
      PROGRESS conc bo trials=0/1 closed independent off=none mM
      PROGRESS conc cy trials=0/1 closed independent off=none mM
      PROGRESS conc di trials=0/1 closed independent off=none mM
      OK
      """

    expect outcome_of("teacher", "PROGRESS nope") == "no_experiment"
  })
}

test "an offset that's a tie goes to the even step, and zero has no sign" {
  with_titres_seen(_ => {
    expect send("teacher", "EXPERIMENT mass 1 g") == "OK"
    for (group, trial) in [
      ("ann", "1 2"),
      ("ann", "2 3"),
      ("bo", "1 3"),
      ("cy", "1 7"),
      ("di", "1 4.5"),
    ] {
      expect send(group, "PUBLISH mass {trial}") == "OK"
    }

    expect offsets("teacher", "mass") == ["0 g", "0 g", "4 g", "2 g"]
  })
}

test "an offset can be wider than any value" {
  with_titres_seen(_ => {
    expect send("teacher", "EXPERIMENT wide 1 g") == "OK"
    expect send("ann", "PUBLISH wide 1 -1000000000") == "OK"
    expect offsets("teacher", "wide") == ["0 g", "none g", "none g", "none g"]
    for trial in [1, 2] { expect send("bo", "PUBLISH wide {trial} 1000000000") == "OK" }
    expect offsets("teacher", "wide") == ["-2000000000 g", "0 g", "none g", "none g"]
  })
}

test "a group gets no offset while the experiment is closed, even if it's alone there" {
  with_titres_seen(_ => {
    expect send("cy", "PROGRESS titre")
      == "PROGRESS titre cy trials=1/3 closed independent off=none mL\nOK"

    expect send("di", "PUBLISH conc 1 5") == "OK"
    expect offsets("di", "conc") == ["0.00 mM"]
    expect send("teacher", "REQUIRE conc 2") == "OK"
    expect offsets("di", "conc") == ["none mM"]
  })
}

test "a group that has finished gets its offset only once it has seen a result there" {
  with_titres_seen(_ => {
    expect offsets("bo", "titre") == ["none mL"]
    expect send("teacher", "PROGRESS titre") == first_offsets

    expect send("bo", each("SUBSCRIBE titre", "COMPARE titre")).contains("titre ann")
    expect send("teacher", "REQUIRE titre {each(3, 4)}") == "OK"
    expect offsets("bo", "titre") == ["0.00 mL"]
  })
}

// If it did, removing the link would leave ann independent in conc, though it knew the median.
test "a sighting in a linked experiment gives a group no offset" {
  with_titres_seen(_ => {
    expect send("teacher", "LINK titre conc") == "OK"
    expect receive("ann").starts_with("RESULT titre")
    expect send("di", "PUBLISH conc 1 5") == "OK"
    expect send("ann", "PUBLISH conc 1 6\nPROGRESS conc")
      == "OK\nPROGRESS conc ann trials=1/1 open after=titre off=none mM\nOK"
  })
}

test "a group gets no offset while its sighting is still being saved" {
  with_titres_seen(tokens => {
    expect send("laptop", "HELLO bo {tokens["bo"]}") == "OK"
    on_slow_disk(() => {
      expect send("bo", "COMPARE titre") == ""
      expect offsets("laptop", "titre") == ["none mL"]
    })

    expect offsets("laptop", "titre") == ["0.00 mL"]
  })
}

test "whatever fails, the offsets follow a confirmed correction, and never go back" {
  with_titres_seen(_ => {
    (reply, shown) = simulate(() => {
      (send("cy", "CORRECT titre 1 24.00 misread"), send("teacher", "PROGRESS titre"))
    })

    restart()
    now = send("teacher", "PROGRESS titre")
    expect now == corrected_offsets
      or (reply != "OK" and shown != corrected_offsets and now == first_offsets)
  })
}

test "when a correction races with PROGRESS, each reply is wholly from before it or after it" {
  with_titres_seen(_ => {
    sign_in_teacher("desk")
    (corrected, first, second, blind) = simulate(
      only: [],
      () => tasks.all(
        () => send("cy", "CORRECT titre 1 24.00 misread"),
        () => send("teacher", "PROGRESS titre"),
        () => send("desk", "PROGRESS titre"),
        () => offsets("bo", "titre"),
      ),
    )
    expect corrected == "OK" and blind == ["none mL"]
    for reply in [first, second] { expect reply == first_offsets or reply == corrected_offsets }
  })
}
