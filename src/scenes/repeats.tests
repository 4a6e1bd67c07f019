// A trial or a correction that's sent twice counts once, and the reply says which it was.
import random
import tasks
import server/scenarios
import ./helpers/broker { enroll, ok_repeat, on_slow_disk, outcome_of, receive, record_of, send }
import ./helpers/classes { with_bos_titre, with_class }

with scenarios

test "a trial can be sent again, but not with another value" {
  with_class(() => {
    expect send("ann", "PUBLISH mass 1 2.5") == "OK"
    expect send("ann", "PUBLISH mass 1 2.50") == ok_repeat
    expect outcome_of("ann", "PUBLISH mass 1 2.6") == "committed"
    expect send("bo", "PUBLISH mass 1 2.6") == "OK"
  })
}

test "a trial or a correction that records nothing is answered as a repeat" {
  with_bos_titre(_ => {
    expect send("laptop", "PUBLISH titre 1 24.1") == ok_repeat
    expect send("laptop", "CORRECT titre 1 24.1 checked") == ok_repeat
    expect send("laptop", "PROGRESS titre").contains(" trials=1/1 ")
    expect send("laptop", "PUBLISH titre 2 24.1") == "OK"
  })
}

test "the record has each exact value and reason once, even if a request is sent twice" {
  with_class(() => {
    for reply in ["OK", ok_repeat] {
      expect send("ann", "PUBLISH mass 1 2.0417") == reply
      expect send("ann", "CORRECT mass 1 2.4 forgot to tare") == reply
    }

    [first, second, "OK"] = send("teacher", "RECORD mass").lines()[..] else panic("not two entries")
    expect first.starts_with("ENTRY 20") and first.ends_with("Z ann 1 2.0417 g independent")
    expect second.ends_with("Z ann 1 2.4 g independent reason=forgot to tare")
  })
}

test "a repeat isn't confirmed, and opens nothing, while the first is still being saved" {
  with_class(() => {
    expect send("laptop", "HELLO di {enroll("di")}\nSUBSCRIBE mass") == "OK\nOK"
    expect send("bo", "PUBLISH mass 1 2.0") == "OK"
    on_slow_disk(() => {
      for connection in ["di", "laptop"] { expect send(connection, "PUBLISH mass 1 2.5") == "" }
    })

    for connection in ["di", "laptop"] { expect receive(connection).starts_with("OK") }
    expect record_of("mass") == ["bo 1 2 g independent", "di 1 2.5 g independent"]
  })
}

test "when two laptops send the same new value at once, exactly one is told that it's a repeat" {
  with_bos_titre(_ => {
    line = each("PUBLISH titre 2 24.1", "CORRECT titre 1 24.2 misread")
    replies = simulate(only: [], () => tasks.map(["bo", "laptop"], laptop => send(laptop, line)))
    expect replies.sorted() == ["OK", ok_repeat]
    expect record_of("titre").size == 2
  })
}

// This goes only by the teacher's record, and knows nothing of which lines are repeats.
test "whatever two laptops send at once, the record gains one value for each bare OK" {
  set_time_limit(120s)
  with_bos_titre(_ => {
    var rng = random.new(each(0..10))
    for _ in 0..12 {
      lines = List.filled_by(2, _ => {
        fields = "titre {1 + rng.below(2)} 24.{rng.below(3)}"
        reason = if rng.below(2) == 0 { "misread" } else { "read again" }
        if rng.below(3) == 0 { "PUBLISH {fields}" } else { "CORRECT {fields} {reason}" }
      })

      before = record_of("titre").size
      (first, second) = tasks.all(() => send("bo", lines[0]), () => send("laptop", lines[1]))
      expect record_of("titre").size - before == [first, second].count(reply => reply == "OK")
    }
  })
}

test "a correction that was answered as a repeat counts as new after a newer one" {
  with_bos_titre(_ => {
    expect send("bo", "CORRECT titre 1 24.10 checked") == ok_repeat
    expect send("bo", "CORRECT titre 1 24.20 misread") == "OK"
    expect send("bo", "CORRECT titre 1 24.10 checked") == "OK"
    expect record_of("titre") == [
      "bo 1 24.1 mL independent",
      "bo 1 24.2 mL independent reason=misread",
      "bo 1 24.1 mL independent reason=checked",
    ]
  })
}
