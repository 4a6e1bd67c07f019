// What a subscriber is sent, and when.
import server/scenarios
import ./helpers/broker { outcome_of, receive, send }
import ./helpers/classes { with_bos_titre, with_class }

with scenarios

test "a subscriber hears nothing until it publishes, and then hears everything" {
  with_class(() => {
    expect send("ann", "SUBSCRIBE mass") == "OK"
    expect send("cy", "PUBLISH mass 1 2.46") == "OK"
    expect receive("ann") == ""

    expect send("ann", "PUBLISH mass 1 2.7") == """
      OK
      RESULT mass cy 1 2.5 g independent
      RESULT mass ann 1 2.7 g independent
      SUMMARY mass class n=2 median=2.6 spread=0.2 g
      SUMMARY mass independent n=2 median=2.6 spread=0.2 g
      """

    expect send("bo", "PUBLISH mass 1 3") == "OK"
    expect receive("ann") == """
      RESULT mass bo 1 3.0 g independent
      SUMMARY mass class n=3 median=2.7 spread=0.5 g
      SUMMARY mass independent n=3 median=2.7 spread=0.5 g
      """

    expect receive("cy") == ""
  })
}

test "neither a rejected trial nor one in another experiment opens the results" {
  with_class(() => {
    expect send("teacher", "EXPERIMENT mass-2 0.1 g") == "OK"
    expect send("bo", "PUBLISH mass 1 2.5") == "OK"
    expect send("ann", "SUBSCRIBE mass") == "OK"
    expect outcome_of("ann", "PUBLISH mass 2 2.5") == "out_of_order"
    expect send("ann", "PUBLISH mass-2 1 2.5") == "OK"
    expect receive("ann") == ""
  })
}

test "the teacher sees results without publishing, until unsubscribing" {
  with_class(() => {
    expect outcome_of("teacher", "SUBSCRIBE volume") == "no_experiment"
    expect send("teacher", "SUBSCRIBE mass") == "OK"
    expect send("ann", "PUBLISH mass 1 2.5") == "OK"
    expect receive("teacher").lines()[0] == "RESULT mass ann 1 2.5 g independent"

    expect send("teacher", "UNSUBSCRIBE mass") == "OK"
    expect send("bo", "PUBLISH mass 1 2.5") == "OK"
    expect receive("teacher") == ""
  })
}

test "unsubscribing needs an experiment, but no subscription" {
  with_bos_titre(_ => {
    expect send("ann", "UNSUBSCRIBE titre") == "OK"
    expect outcome_of("ann", "UNSUBSCRIBE nope") == "no_experiment"
  })
}
