// Which corrections are accepted, and what they do to the record and the summaries.
import tasks
import server/scenarios
import ./helpers/broker { enroll, ok_repeat, outcome_of, record_of, restart, send }
import ./helpers/classes { with_bos_titre, with_class }

with scenarios

test "a correction counts in the independent summary only if it came before the sighting" {
  with_class(() => {
    expect send("bo", "PUBLISH mass 1 2.0") == "OK"
    expect send("ann", "PUBLISH mass 1 30") == "OK"
    expect send("ann", "CORRECT mass 1 3.0 dropped the decimal point") == "OK"
    expect send("ann", "SUBSCRIBE mass") == """
      OK
      RESULT mass bo 1 2.0 g independent
      RESULT mass ann 1 30.0 g independent
      CORRECTION mass ann 1 3.0 g independent original=30.0
      SUMMARY mass class n=2 median=2.5 spread=1.0 g
      SUMMARY mass independent n=2 median=2.5 spread=1.0 g
      """

    expect send("ann", "CORRECT mass 1 2.2 misread the balance") == """
      OK
      CORRECTION mass ann 1 2.2 g after=mass original=30.0
      SUMMARY mass class n=2 median=2.1 spread=0.2 g
      SUMMARY mass independent n=2 median=2.5 spread=1.0 g
      """
  })
}

test "whatever fails, a correction is kept once, and its original stays on record" {
  with_class(() => {
    token = enroll("di")
    expect send("di", "PUBLISH mass 1 30") == "OK"
    reply = simulate(() => send("di", "CORRECT mass 1 3 typo"))

    restart()
    both: List<Text> = ["di 1 30 g independent", "di 1 3 g independent reason=typo"]
    record = record_of("mass")
    expect record == both or (reply != "OK" and record == both[..1])

    expect send("laptop", "HELLO di {token}") == "OK"
    expect send("laptop", "CORRECT mass 1 3 typo") == if record == both { ok_repeat } else { "OK" }
    expect record_of("mass") == both
  })
}

test "when two laptops race for a trial's last correction, only one gets it" {
  with_class(() => {
    expect send("laptop", "HELLO di {enroll("di")}\nPUBLISH mass 1 0") == "OK\nOK"
    for value in 1..=8 { expect send("di", "CORRECT mass 1 {value} typo") == "OK" }
    replies = simulate(
      only: [],
      () => tasks.all(
        () => outcome_of("di", "CORRECT mass 1 20 typo"),
        () => outcome_of("laptop", "CORRECT mass 1 30 typo"),
      ),
    )
    expect replies is ("OK", "too_many") | ("too_many", "OK")
    winner = if replies.0 == "OK" { 20 } else { 30 }
    expect record_of("mass")[9..] == ["di 1 {winner} g independent reason=typo"]
  })
}

test "a correction needs a trial of the group's own and a reason, and there's a limit" {
  with_class(() => {
    expect send("ann", "PUBLISH mass 1 0") == "OK"
    expect outcome_of("bo", "CORRECT mass 1 2 typo") == "no_trial"
    expect outcome_of("ann", "CORRECT volume 1 2 typo") == "no_experiment"
    for reason in ["", "x".repeat(201), "a\u{7}b"] {
      expect outcome_of("ann", "CORRECT mass 1 2 {reason}") == "bad_reason"
    }

    for value in 1..=9 { expect send("ann", "CORRECT mass 1 {value} typo") == "OK" }
    expect outcome_of("ann", "CORRECT mass 1 10 typo") == "too_many"
  })
}

test "a correction whose number has a space in it is refused" {
  with_bos_titre(_ => {
    for number in ["2.4 x 10^1", "2.4 × 10", "2.4 e1", "24 .15", "1 250"] {
      expect outcome_of("bo", "CORRECT titre 1 {number} misread") == "bad_reason"
    }

    expect send("bo", "CORRECT titre 1 1 250 misread")
      .contains("a value is one word, such as 2.4e-3")
    expect record_of("titre") == ["bo 1 24.1 mL independent"]
    expect send("bo", "CORRECT titre 1 2.415e1 misread by 1 mark") == "OK"
    expect record_of("titre")[1..] == ["bo 1 24.15 mL independent reason=misread by 1 mark"]
  })
}

test "a correction that's sent again doesn't undo a newer one, even after a restart" {
  with_bos_titre(tokens => {
    expect send("bo", "CORRECT titre 1 24.00 misread") == "OK"
    expect send("laptop", "CORRECT titre 1 24.20 read again") == "OK"
    expect outcome_of("bo", "CORRECT titre 1 24.0 misread") == "superseded"

    restart()
    expect send("phone", "HELLO bo {tokens["bo"]}") == "OK"
    expect send("phone", "CORRECT titre 1 24.0 misread")
      == "ERR superseded that correction has been replaced, and going back on purpose takes a new reason"
    expect record_of("titre")[1..]
      == ["bo 1 24 mL independent reason=misread", "bo 1 24.2 mL independent reason=read again"]

    expect send("phone", "CORRECT titre 1 24.00 right the first time") == "OK"
    expect record_of("titre")[3..] == ["bo 1 24 mL independent reason=right the first time"]
    expect send("phone", "CORRECT titre 1 24.0 misread") == ok_repeat
  })
}

test "a correction is superseded only by its own trial's record, even if that's full" {
  with_bos_titre(_ => {
    for value in 1..=9 {
      expect send("bo", "CORRECT titre 1 {value} read again") == "OK"
    }

    expect outcome_of("bo", "CORRECT titre 1 1  read \t again ") == "superseded"
    expect outcome_of("bo", "CORRECT titre 1 1 misread") == "too_many"

    expect send("bo", "PUBLISH titre 2 24.10\nCORRECT titre 2 1 read again") == "OK\nOK"
    expect send("bo", "CORRECT titre 2 24.10 read again") == "OK"
    expect send("ann", "PUBLISH titre 1 24.10\nCORRECT titre 1 1 read again") == "OK\nOK"
  })
}

test "a reason in another case is a new one, and only the original value repeats a trial" {
  with_bos_titre(_ => {
    for correction in ["24.00 misread", "24.20 read again", "24.00 Misread"] {
      expect send("bo", "CORRECT titre 1 {correction}") == "OK"
    }

    expect outcome_of("bo", "PUBLISH titre 1 24.00") == "committed"
    expect send("bo", "PUBLISH titre 1 24.10") == ok_repeat
    expect record_of("titre")[3..] == ["bo 1 24 mL independent reason=Misread"]
  })
}
