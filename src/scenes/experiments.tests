// Adding experiments, and listing them.
import server/scenarios
import ./helpers/broker { outcome_of, restart, send, with_broker }
import ./helpers/classes { with_bos_titre }

with scenarios

test "the teacher's experiments survive a power failure" {
  with_broker(() => {
    expect send("teacher", "EXPERIMENT titre 0.05 mL") == "OK"
    expect send("teacher", "EXPERIMENT boiling 10 °C") == "OK"

    restart()
    expect send("teacher", "EXPERIMENTS")
      == "EXPERIMENT boiling 10 °C\nEXPERIMENT titre 0.05 mL\nOK"
  })
}

test "an experiment needs a new name, a step and a printable unit" {
  with_broker(() => {
    expect send("teacher", "EXPERIMENT titre 0.05 mL") == "OK"
    expect outcome_of("teacher", "EXPERIMENT titre 0.1 mL") == "exists"
    expect outcome_of("teacher", "EXPERIMENT Mass 0.1 g") == "bad_name"
    expect outcome_of("teacher", "EXPERIMENT mass 0.1 g\u{1b}[2J") == "bad_unit"
    for step in ["0", "-1", "1e-10", "2e9", "fine"] {
      expect outcome_of("teacher", "EXPERIMENT mass {step} g") == "bad_step"
    }
  })
}

test "a new experiment is listed by name with its plain step, and has an empty record" {
  with_bos_titre(_ => {
    expect send("teacher", "EXPERIMENT mass 0.10 g\nEXPERIMENT conc 5e-2 mM") == "OK\nOK"
    expect send("teacher", "EXPERIMENTS") == """
      EXPERIMENT conc 0.05 mM
      EXPERIMENT mass 0.1 g
      EXPERIMENT titre 0.05 mL
      OK
      """

    expect send("teacher", "RECORD mass") == "OK"
    expect outcome_of("teacher", "RECORD nope") == "no_experiment"
  })
}
