// The order in which a line is checked, and the sizes that it and its words may have.
import server/scenarios { write_bytes }
import ./helpers/broker { enroll, outcome_of, send }
import ./helpers/classes { with_bos_titre }

with scenarios

test "a line's words are checked first, then who sent it, and then what it names" {
  with_bos_titre(_ => {
    expect send("ann", "REQUIRE titre 0") == "ERR bad_trial a trial's number is from 1 to 50"
    for (connection, line, outcome) in [
      ("ann", "REQUIRE nope 2", "teacher_only"),
      ("ann", "PUBLISH nope 0 two", "bad_trial"),
      ("ann", "CORRECT nope 1 2 x", "bad_reason"),
      ("ann", "CORRECT nope 1 2 misread", "no_experiment"),
      ("teacher", "PUBLISH titre 1 two", "bad_value"),
      ("teacher", "PUBLISH nope 1 2", "groups_only"),
    ] {
      expect outcome_of(connection, line) == outcome
    }
  })
}

test "the sizes of a unit, a reason and a name are in bytes" {
  with_bos_titre(_ => {
    expect send("teacher", "EXPERIMENT fits 1 {"é".repeat(16)}") == "OK"
    expect outcome_of("teacher", "EXPERIMENT over 1 {"é".repeat(16)}g") == "bad_unit"
    expect send("bo", "CORRECT titre 1 24.20 {"é".repeat(100)}") == "OK"
    expect outcome_of("bo", "CORRECT titre 1 24.30 {"é".repeat(100)}a") == "bad_reason"
    _ = enroll("n".repeat(32))
    expect outcome_of("teacher", "GROUP {"n".repeat(33)}") == "bad_name"
  })
}

test "a line may have 1,024 bytes before its ending, and no more" {
  with_bos_titre(_ => {
    line = "PUBLISH titre 2 24.20"
    expect send("bo", "{line.pad_end(1_024)}\r") == "OK"
    reply = write_bytes("bo", "{line.pad_end(1_025)}\r\n", 10s)
    expect reply.bytes() == "ERR too_long a line is at most 1024 bytes\n" and reply.is_closed()
  })
}
