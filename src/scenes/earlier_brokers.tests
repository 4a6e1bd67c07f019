// Data folders that earlier brokers saved still open, and read as they did.
import server/scenarios
import ./helpers/broker {
  enroll, record_of, restart, send, start_broker, with_broker, with_machine,
}
import ./helpers/classes { independent_titre, titre_after_mass }

with scenarios

// ## From before single links were stored

// The class of `with_mistaken_link`, as it was saved by a broker that stored families but no links.
const families_only_journal: [u8] = embed "../../test/families_only_class/state.1"
const families_only_class: [(Str, [u8])] = [("data/state.1", families_only_journal)]

const every_pair = """
  LINK conc mass
  LINK conc titre
  LINK conc yield
  LINK mass titre
  LINK mass yield
  LINK titre yield
  OK
  """

test "in an earlier broker's data, each pair that was linked counts as one link" {
  with_broker(families_only_class, () => {
    expect send("teacher", "EXPERIMENTS") == """
      EXPERIMENT conc 0.05 mM linked=mass,titre,yield
      EXPERIMENT mass 0.05 g linked=conc,titre,yield
      EXPERIMENT titre 0.05 mL linked=conc,mass,yield
      EXPERIMENT yield 0.05 % linked=conc,mass,titre
      OK
      """

    expect send("teacher", "LINKS") == every_pair
    expect send("teacher", "SUBSCRIBE titre") == "OK\n{titre_after_mass}"
    expect send("teacher", "UNLINK titre") == "OK\n{independent_titre}"
    remaining = "LINK conc mass\nLINK conc yield\nLINK mass yield\nOK"
    expect send("teacher", "LINKS") == remaining

    restart()
    expect send("teacher", "LINKS") == remaining
    expect send("teacher", "EXPERIMENTS") == """
      EXPERIMENT conc 0.05 mM linked=mass,yield
      EXPERIMENT mass 0.05 g linked=conc,yield
      EXPERIMENT titre 0.05 mL
      EXPERIMENT yield 0.05 % linked=conc,mass
      OK
      """
  })
}

test "whatever fails as an earlier broker's data is first opened, no link is lost" {
  with_machine(families_only_class, () => {
    simulate(() => start_broker())

    restart()
    expect send("teacher", "LINKS") == every_pair
    expect send("teacher", "UNLINK conc") == "OK"
    expect send("teacher", "EXPERIMENTS") == """
      EXPERIMENT conc 0.05 mM
      EXPERIMENT mass 0.05 g linked=titre,yield
      EXPERIMENT titre 0.05 mL linked=mass,yield
      EXPERIMENT yield 0.05 % linked=mass,titre
      OK
      """
  })
}

// ## From before REQUIRE

// A broker that had no REQUIRE saved this. Ann has seen bo's titre, and bo has seen nothing.
const one_trial_journal: [u8] = embed "../../test/one_trial_class/state.1"

test "an earlier broker's data reads as it did, and one trial opens each experiment" {
  with_broker([("data/state.1", one_trial_journal)], () => {
    expect send("teacher", "EXPERIMENTS\nRECORD titre\nRECORD conc") == """
      EXPERIMENT conc 0.05 mM linked=titre
      EXPERIMENT titre 0.05 mL linked=conc
      OK
      ENTRY 2027-01-08T10:03:39.561Z bo 1 24.8 mL independent
      ENTRY 2027-01-08T10:03:39.712Z ann 1 24.9 mL independent
      ENTRY 2027-01-08T10:03:40.012Z ann 1 24.85 mL after=titre reason=misread
      OK
      ENTRY 2027-01-08T10:03:40.162Z ann 1 5 mM after=titre
      OK
      """

    _ = enroll("cy")
    for name in ["titre", "conc"] {
      expect send("cy", "SUBSCRIBE {name}") == "OK"
      expect send("cy", "PUBLISH {name} 1 5").contains("RESULT {name} ann 1")
    }
  })
}

// ## From before the rule on a reason's first word

// A broker that took "CORRECT titre 1 1 250 misread" from bo saved this.
const split_number_journal: [u8] = embed "../../test/split_number_class/state.1"

test "a reason that an earlier broker took stays on record, though it would now be refused" {
  with_broker([("data/state.1", split_number_journal)], () => {
    expect record_of("titre")
      == ["bo 1 24.1 mL independent", "bo 1 1 mL independent reason=250 misread"]
  })
}
