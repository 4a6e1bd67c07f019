// PROGRESS, and who is told how far a group is from the class.
import tasks
import server/scenarios
import ./helpers/broker {
  on_slow_disk, outcome_of, receive, record_of, restart, send, sign_in_teacher,
}
import ./helpers/classes { with_titration, with_titres_seen }

with scenarios

test "a group's PROGRESS has only its own line, and isn't a sighting" {
  with_titration(_ => {
    expect outcome_of(each("teacher", "bo"), "PROGRESS nope") == "no_experiment"
    expect send("bo", "PROGRESS titre")
      == "PROGRESS titre bo trials=3/3 open independent off=none mL\nOK"
    expect send("bo", "PUBLISH titre 4 24") == "OK"
    expect record_of("titre").last() == "bo 4 24 mL independent"
  })
}

const first_offsets = """
  PROGRESS titre ann trials=3/3 open after=titre off=-0.10 mL
  PROGRESS titre bo trials=3/3 open independent off=0.00 mL
  PROGRESS titre cy trials=1/3 closed independent off=0.80 mL
  PROGRESS titre di trials=0/3 closed independent off=none mL
  OK
  """

const corrected_offsets = """
  PROGRESS titre ann trials=3/3 open after=titre off=0.00 mL
  PROGRESS titre bo trials=3/3 open independent off=0.10 mL
  PROGRESS titre cy trials=1/3 closed independent off=-0.10 mL
  PROGRESS titre di trials=0/3 closed independent off=none mL
  OK
  """

// Returns the end of each line of a reply to PROGRESS, from just after "off=".
fn offsets(connection: Str, experiment: Str) -> List<Text> {
  reply = send(connection, "PROGRESS {experiment}")
  lines = reply.strip_suffix("OK") else panic("no progress in {reply}")
  lines.lines().map(line => Text(line.cut_text(" off=").1 else panic("no offset in {line}")))
}

test "the teacher gets every group's offset, finished or not, and ann gets its own" {
  with_titres_seen(_ => {
    expect send("teacher", "PROGRESS titre") == first_offsets
    expect send("ann", "PROGRESS titre")
      == "PROGRESS titre ann trials=3/3 open after=titre off=-0.10 mL\nOK"
  })
}

test "every offset follows a correction, and is the same after a restart" {
  with_titres_seen(tokens => {
    expect send("cy", "CORRECT titre 1 24.00 misread") == "OK"
    expect receive("ann").starts_with("CORRECTION titre cy")
    own = "PROGRESS titre ann trials=3/3 open after=titre off=0.00 mL\nOK"
    expect send("teacher", "PROGRESS titre") == corrected_offsets
    expect send("ann", "PROGRESS titre") == own

    restart()
    expect send("teacher", "PROGRESS titre") == corrected_offsets
    expect send("laptop", "HELLO ann {tokens["ann"]}\nPROGRESS titre") == "OK\n{own}"
  })
}

test "an experiment with no trials has no offsets" {
  with_titres_seen(_ => {
    expect send("teacher", "PROGRESS conc") == """
      PROGRESS conc ann trials=0/1 closed independent off=none mM
      PROGRESS conc bo trials=0/1 closed independent off=none mM
      PROGRESS conc cy trials=0/1 closed independent off=none mM
      PROGRESS conc di trials=0/1 closed independent off=none mM
      OK
      """

    expect outcome_of("teacher", "PROGRESS nope") == "no_experiment"
  })
}

test "an offset that's a tie goes to the even step, and zero has no sign" {
  with_titres_seen(_ => {
    expect send("teacher", "EXPERIMENT mass 1 g") == "OK"
    for (group, trial) in [
      ("ann", "1 2"),
      ("ann", "2 3"),
      ("bo", "1 3"),
      ("cy", "1 7"),
      ("di", "1 4.5"),
    ] {
      expect send(group, "PUBLISH mass {trial}") == "OK"
    }

    expect offsets("teacher", "mass") == ["0 g", "0 g", "4 g", "2 g"]
  })
}

test "an offset can be wider than any value" {
  with_titres_seen(_ => {
    expect send("teacher", "EXPERIMENT wide 1 g") == "OK"
    expect send("ann", "PUBLISH wide 1 -1000000000") == "OK"
    expect offsets("teacher", "wide") == ["0 g", "none g", "none g", "none g"]
    for trial in [1, 2] { expect send("bo", "PUBLISH wide {trial} 1000000000") == "OK" }
    expect offsets("teacher", "wide") == ["-2000000000 g", "0 g", "none g", "none g"]
  })
}

test "a group gets no offset while the experiment is closed, even if it's alone there" {
  with_titres_seen(_ => {
    expect send("cy", "PROGRESS titre")
      == "PROGRESS titre cy trials=1/3 closed independent off=none mL\nOK"

    expect send("di", "PUBLISH conc 1 5") == "OK"
    expect offsets("di", "conc") == ["0.00 mM"]
    expect send("teacher", "REQUIRE conc 2") == "OK"
    expect offsets("di", "conc") == ["none mM"]
  })
}

test "a group that has finished gets its offset only once it has seen a result there" {
  with_titres_seen(_ => {
    expect offsets("bo", "titre") == ["none mL"]
    expect send("teacher", "PROGRESS titre") == first_offsets

    expect send("bo", each("SUBSCRIBE titre", "COMPARE titre")).contains("titre ann")
    expect send("teacher", "REQUIRE titre {each(3, 4)}") == "OK"
    expect offsets("bo", "titre") == ["0.00 mL"]
  })
}

// If it did, removing the link would leave ann independent in conc, though it knew the median.
test "a sighting in a linked experiment gives a group no offset" {
  with_titres_seen(_ => {
    expect send("teacher", "LINK titre conc") == "OK"
    expect receive("ann").starts_with("RESULT titre")
    expect send("di", "PUBLISH conc 1 5") == "OK"
    expect send("ann", "PUBLISH conc 1 6\nPROGRESS conc")
      == "OK\nPROGRESS conc ann trials=1/1 open after=titre off=none mM\nOK"
  })
}

test "a group gets no offset while its sighting is still being saved" {
  with_titres_seen(tokens => {
    expect send("laptop", "HELLO bo {tokens["bo"]}") == "OK"
    on_slow_disk(() => {
      expect send("bo", "COMPARE titre") == ""
      expect offsets("laptop", "titre") == ["none mL"]
    })

    expect offsets("laptop", "titre") == ["0.00 mL"]
  })
}

test "whatever fails, the offsets follow a confirmed correction, and never go back" {
  with_titres_seen(_ => {
    (reply, shown) = simulate(() => {
      (send("cy", "CORRECT titre 1 24.00 misread"), send("teacher", "PROGRESS titre"))
    })

    restart()
    now = send("teacher", "PROGRESS titre")
    expect now == corrected_offsets
      or (reply != "OK" and shown != corrected_offsets and now == first_offsets)
  })
}

test "when a correction races with PROGRESS, each reply is wholly from before it or after it" {
  with_titres_seen(_ => {
    sign_in_teacher("desk")
    (corrected, first, second, withheld) = simulate(
      only: [],
      () => tasks.all(
        () => send("cy", "CORRECT titre 1 24.00 misread"),
        () => send("teacher", "PROGRESS titre"),
        () => send("desk", "PROGRESS titre"),
        () => offsets("bo", "titre"),
      ),
    )
    expect corrected == "OK" and withheld == ["none mL"]
    for reply in [first, second] { expect reply == first_offsets or reply == corrected_offsets }
  })
}
