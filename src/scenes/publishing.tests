// Which trials are accepted.
import tasks
import server/scenarios
import ./helpers/broker { enroll, outcome_of, send }
import ./helpers/classes { with_class }

with scenarios

test "a trial needs a group, an experiment, the next number and a value in range" {
  with_class(() => {
    expect outcome_of("teacher", "PUBLISH mass 1 2.5") == "groups_only"
    expect outcome_of("ann", "PUBLISH volume 1 2.5") == "no_experiment"
    expect outcome_of("ann", "PUBLISH mass 2 2.5") == "out_of_order"
    for number in ["0", "51", "-1", "one"] {
      expect outcome_of("ann", "PUBLISH mass {number} 2.5") == "bad_trial"
    }

    for value in ["2,5", "NaN", "1000000000.1", "-2e9", "1e-10", "1e999"] {
      expect outcome_of("ann", "PUBLISH mass 1 {value}") == "bad_value"
    }

    expect send("ann", "PUBLISH mass 1 -1e9") == "OK"
    expect send("ann", "PUBLISH mass 2 1.8e-5") == "OK"
  })
}

test "when two laptops publish the same trial at once, only one value is kept" {
  with_class(() => {
    expect send("laptop", "HELLO di {enroll("di")}") == "OK"
    (first, second) = simulate(
      only: [],
      () => tasks.all(
        () => outcome_of("di", "PUBLISH mass 1 2.5"),
        () => outcome_of("laptop", "PUBLISH mass 1 2.6"),
      ),
    )
    expect (first, second) is ("OK", "committed") | ("committed", "OK")
  })
}
