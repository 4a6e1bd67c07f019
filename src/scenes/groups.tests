// Enrolling groups, their tokens, and what a group may not do.
import tasks
import server/scenarios { write_bytes }
import ./helpers/broker {
  enroll, on_slow_disk, outcome_of, receive, record_of, send, sign_in_teacher, token_in,
  with_broker,
}
import ./helpers/classes { with_class }

with scenarios

test "a group's token signs in that group alone" {
  with_broker(() => {
    token = enroll("ann")
    expect token.size == 32  // Nothing throttles guesses at it.
    _ = enroll("bo")
    expect outcome_of("first", "HELLO bo {token}") == "bad_token"
    expect outcome_of("second", "TEACHER {token}") == "bad_token"
    expect send("third", "HELLO ann {token}") == "OK"
  })
}

test "every character of a group's token matters" {
  with_broker(() => {
    token = enroll("ann")
    var guesses: List<Text> = ["{token}0", token[1..], token[..token.size - 1]]
    for at in 0..token.size {
      guesses.push("{token[..at]}{if token[at] == '0' { 1 } else { 0 }}{token[at + 1..]}")
    }

    for at, guess in guesses {
      expect outcome_of("guesser-{at}", "HELLO ann {guess}") == "bad_token"
    }
  })
}

test "a group can't run the teacher's commands" {
  with_broker(() => {
    _ = enroll("ann")
    for line in [
      "GROUP puppet",
      "TOKEN ann",
      "EXPERIMENT mass 1 g",
      "REQUIRE a 2",
      "LINK a b",
      "UNLINK a",
      "UNLINK a b",
      "LINKS",
      "RECORD a",
    ] {
      expect outcome_of("ann", line) == "teacher_only"
    }
  })
}

test "a new token shuts out the old one, even on an open connection" {
  with_broker(() => {
    old_token = enroll("ann")
    new_token = token_in(send("teacher", "TOKEN ann"))
    goodbye = write_bytes("ann", "", 1s)
    expect goodbye.bytes() == "ERR bad_token that token isn't valid\n" and goodbye.is_closed()
    expect outcome_of("thief", "HELLO ann {old_token}") == "bad_token"
    expect send("owner", "HELLO ann {new_token}") == "OK"
    expect outcome_of("teacher", "TOKEN nobody") == "no_group"
  })
}

test "a token that's being replaced can't commit a value behind the replacement" {
  with_class(() => {
    expect send("ann", "PUBLISH mass 1 2.5") == "OK"

    // Until the new token is on disk, the connection's own check still passes.
    on_slow_disk(() => {
      expect send("teacher", "TOKEN ann") == ""
      expect send("ann", each("PUBLISH mass 2 9", "CORRECT mass 1 9 sabotage")) == ""
    })

    expect receive("teacher").starts_with("OK ")
    expect receive("ann").starts_with("ERR bad_token")
    expect record_of("mass") == ["ann 1 2.5 g independent"]
  })
}

test "when a name is enrolled twice at once, only one token is given out" {
  with_broker(() => {
    sign_in_teacher("assistant")
    replies = simulate(only: [], () => {
      tasks.map(["teacher", "assistant"], connection => outcome_of(connection, "GROUP ann"))
    }).sorted()

    expect replies[1] == "exists"
    expect send("ann", "HELLO ann {token_in(replies[0])}") == "OK"
  })
}

test "a group's connections are limited, and closing one makes room" {
  with_broker(() => {
    token = enroll("ann")
    replies = tasks.map_index(16, i => outcome_of("laptop-{i}", "HELLO ann {token}"))
    expect replies.sorted() == List.filled(15, Text("OK")) + [Text("crowded")]
    _ = enroll("bo")

    scenarios.close("ann")
    expect receive("bo") == ""
    expect send("phone", "HELLO ann {token}") == "OK"
  })
}
