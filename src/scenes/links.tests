// Making links and taking them back, and what that does to each value's standing.
import tasks
import server/scenarios
import ./helpers/broker {
  outcome_of, receive, record_of, restart, send, sign_in_teacher, teacher_view, token_in,
}
import ./helpers/classes {
  independent_titre, mass_results, mistaken_links, titre_after_mass, with_bos_titre, with_class,
  with_mistaken_link,
}

with scenarios

// ## Making a link

// Starts a class in which ann has seen bo's mass, and which has two more experiments.
fn with_mass_seen(scenario: fn()) {
  with_class(() => {
    expect send("teacher", "EXPERIMENT moles 0.01 mol") == "OK"
    expect send("teacher", "EXPERIMENT yield 1 %") == "OK"
    for group in ["ann", "bo"] { expect send(group, "PUBLISH mass 1 2.0") == "OK" }
    expect send("ann", "SUBSCRIBE mass").contains("RESULT mass bo")
    expect send("ann", "UNSUBSCRIBE mass") == "OK"
    scenario()
  })
}

test "a result reveals the answers of linked experiments, either way and through a chain" {
  with_mass_seen(() => {
    expect send("teacher", each("LINK mass moles", "LINK moles mass")) == "OK"
    expect send("teacher", each("LINK moles yield", "LINK yield moles")) == "OK"
    expect send("ann", "SUBSCRIBE yield") == "OK"
    expect send("ann", "PUBLISH yield 1 80") == """
      OK
      RESULT yield ann 1 80 % after=mass
      SUMMARY yield class n=1 median=80 spread=none %
      SUMMARY yield independent n=0 median=none spread=none %
      """

    expect send("bo", "PUBLISH yield 1 70") == "OK"
    expect teacher_view("yield").has("SUMMARY yield independent n=1 median=70 spread=none %")
  })
}

test "a late link changes the standing of earlier trials, and unlinking changes it back" {
  with_mass_seen(() => {
    expect send("ann", "SUBSCRIBE moles") == "OK"
    expect send("ann", "PUBLISH moles 1 0.5").contains("RESULT moles ann 1 0.50 mol independent")
    expect send("cy", "SUBSCRIBE moles") == "OK"

    expect send("teacher", "LINK mass moles") == "OK"
    expect receive("ann").starts_with("RESULT moles ann 1 0.50 mol after=mass")
    expect send("teacher", each("UNLINK mass", "UNLINK moles")) == "OK"
    expect receive("ann").starts_with("RESULT moles ann 1 0.50 mol independent")
    expect receive("cy") == ""
  })
}

test "the list of experiments shows their links" {
  with_mass_seen(() => {
    expect outcome_of("teacher", "LINK mass volume") == "no_experiment"
    expect outcome_of("teacher", "UNLINK volume") == "no_experiment"
    for line in ["LINK mass moles", "LINK moles yield", "LINK mass mass"] {
      expect send("teacher", line) == "OK"
    }

    expect send("cy", "EXPERIMENTS") == """
      EXPERIMENT mass 0.1 g linked=moles,yield
      EXPERIMENT moles 0.01 mol linked=mass,yield
      EXPERIMENT yield 1 % linked=mass,moles
      OK
      """

    expect send("teacher", "UNLINK moles") == "OK"
    expect send("cy", "EXPERIMENTS") == """
      EXPERIMENT mass 0.1 g
      EXPERIMENT moles 0.01 mol
      EXPERIMENT yield 1 %
      OK
      """
  })
}

test "linking an experiment that has no results sends empty summaries to the teacher alone" {
  with_bos_titre(_ => {
    expect send("teacher", "EXPERIMENT mass 0.1 g") == "OK"
    for connection in ["teacher", "ann"] { expect send(connection, "SUBSCRIBE mass") == "OK" }
    expect send("teacher", "LINK mass titre") == """
      OK
      SUMMARY mass class n=0 median=none spread=none g
      SUMMARY mass independent n=0 median=none spread=none g
      """

    expect receive("ann") == ""
  })
}

// ## Taking a link back

test "removing a mistaken link restores each standing, and making it again undoes that" {
  with_mistaken_link(() => {
    expect send("teacher", each("UNLINK mass conc", "UNLINK conc mass"))
      == "OK\n{independent_titre}"
    expect receive("ann") == mass_results
    expect send("teacher", "LINKS") == "LINK conc titre\nLINK mass yield\nOK"
    expect send("teacher", "LINK conc mass") == "OK\n{titre_after_mass}"
  })
}

test "a refused UNLINK, or a LINK that isn't new, changes nothing" {
  with_mistaken_link(() => {
    for pair in ["titre mass", "titre titre"] {
      expect outcome_of("teacher", "UNLINK {pair}") == "no_link"
    }

    for pair in ["titre nope", "nope titre", "nope nope"] {
      expect outcome_of("teacher", "UNLINK {pair}") == "no_experiment"
      expect outcome_of("teacher", "LINK {pair}") == "no_experiment"
    }

    for line in ["UNLINK conc mass", "LINKS"] { expect outcome_of("ann", line) == "teacher_only" }
    for line in ["LINK mass conc", "LINK mass mass"] { expect send("teacher", line) == "OK" }
    expect receive("ann") == ""
    expect send("teacher", "LINKS") == mistaken_links
  })
}

test "a link between two that a chain already joins outlasts that chain, and a restart" {
  with_mistaken_link(() => {
    for line in ["LINK titre mass", "UNLINK conc mass"] { expect send("teacher", line) == "OK" }
    for group in ["ann", "cy"] { expect receive(group) == "" }

    restart()
    scenarios.close("cy")
    expect send("cy", "HELLO cy {token_in(send("teacher", "TOKEN cy"))}") == "OK"
    for name in ["titre", "conc", "mass", "yield"] { expect send("cy", "SUBSCRIBE {name}") == "OK" }

    expect send("teacher", "LINKS") == "LINK conc titre\nLINK mass titre\nLINK mass yield\nOK"
    expect record_of("titre") == ["bo 1 24.1 mL independent", "ann 1 24.9 mL after=mass"]
    expect send("teacher", "UNLINK titre mass") == "OK"
    expect record_of("titre") == ["bo 1 24.1 mL independent", "ann 1 24.9 mL independent"]
  })
}

test "whatever fails, a link and the standings that it gave go together" {
  with_mistaken_link(() => {
    reply = simulate(() => send("teacher", "UNLINK conc mass"))

    restart()
    now = (send("teacher", "LINKS"), send("teacher", "SUBSCRIBE titre"))
    expect now == ("LINK conc titre\nLINK mass yield\nOK", "OK\n{independent_titre}")
      or (not reply.starts_with("OK") and now == (mistaken_links, "OK\n{titre_after_mass}"))
  })
}

test "when a ring's links are removed at once, each goes once and the ring falls apart" {
  with_mistaken_link(() => {
    for line in ["UNSUBSCRIBE titre", "LINK titre yield"] { expect send("teacher", line) == "OK" }
    for connection in ["desk", "phone"] { sign_in_teacher(connection) }

    replies = simulate(
      only: [],
      () => tasks.all(
        () => outcome_of("teacher", "UNLINK conc mass"),
        () => outcome_of("desk", "UNLINK mass conc"),
        () => outcome_of("phone", "UNLINK titre yield"),
      ),
    )
    expect replies is ("OK", "no_link", "OK") | ("no_link", "OK", "OK")
    expect receive("ann") == mass_results
    expect send("teacher", "SUBSCRIBE titre") == "OK\n{independent_titre}"
  })
}

test "unlinking an experiment breaks every chain through it" {
  with_mistaken_link(() => {
    expect send("teacher", "UNLINK conc") == "OK\n{independent_titre}"
    expect receive("ann") == mass_results
    expect send("teacher", "LINKS") == "LINK mass yield\nOK"
    expect send("teacher", "EXPERIMENTS") == """
      EXPERIMENT conc 0.05 mM
      EXPERIMENT mass 0.05 g linked=yield
      EXPERIMENT titre 0.05 mL
      EXPERIMENT yield 0.05 % linked=mass
      OK
      """

    expect send("teacher", "UNLINK titre") == "OK"
    expect receive("ann") == ""
  })
}
