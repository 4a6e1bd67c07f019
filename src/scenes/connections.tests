// Signing in, and what does and doesn't end a connection.
import server/scenarios { write_bytes }
import ./helpers/broker { outcome_of, send, teacher_token, with_broker }
import ./helpers/classes { with_class }

with scenarios

test "a first line that doesn't sign in closes the connection, and later lines aren't run" {
  with_broker(() => {
    (line, expected) = each(
      ("EXPERIMENTS", "ERR sign_in sign in first\n"),
      ("HELLO invented guess", "ERR bad_token that token isn't valid\n"),
      ("TEACHER guess", "ERR bad_token that token isn't valid\n"),
    )
    reply = write_bytes("stranger", "{line}\nEXPERIMENT density 1 g\n", 1s)
    expect reply.bytes() == expected and reply.is_closed()
    expect send("teacher", "EXPERIMENTS") == "OK"
  })
}

test "typing mistakes don't end a connection that has signed in" {
  with_broker(() => {
    expect outcome_of("teacher", "EXPERIMNETS") == "unknown"
    expect write_bytes("teacher", [0xff, '\n'], 1s).bytes().starts_with("ERR unknown")
    expect send("teacher", "\r\n  experiments \r") == "OK"
  })
}

test "a line that's too long ends the connection" {
  with_broker(() => {
    expect outcome_of("teacher", "x".repeat(1_025)) == "too_long"
  })
}

test "a group can stop in the middle of a line to read its instrument" {
  with_class(() => {
    _ = write_bytes("ann", "PUBLISH mass 1 ", 1s)
    scenarios.wait(2m)
    expect send("ann", "2.5") == "OK"
  })
}

test "a stranger can't stretch its minute to sign in by sending a byte now and then" {
  with_broker(() => {
    expect not write_bytes("stranger", "T", 40s).is_closed()
    expect write_bytes("stranger", "E", 40s).is_closed()
  })
}

test "wherever a client pauses, it's cut off only if it hasn't signed in after a minute" {
  set_time_limit(120s)
  greeting = "TEACHER {teacher_token}\n"
  typed = "{greeting}EXPERIMENTS\n"
  at = each(0..typed.size)
  pause = each(20s, 40s, 3m)
  with_broker(() => {
    _ = write_bytes("typist", "", 30s)
    early = write_bytes("typist", typed[..at], 1s).bytes()
    scenarios.wait(pause)
    late = write_bytes("typist", typed[at..], 1s)

    is_too_slow = at < greeting.size and 30s + pause > 1m
    expect late.is_closed() == is_too_slow
    expect early + late.bytes() == if is_too_slow { "" } else { "OK\nOK\n" }
  })
}
