// REQUIRE, and how it opens and closes an experiment.
import server/scenarios
import ./helpers/broker { outcome_of, receive, restart, send }
import ./helpers/classes { both_overall, finish_anns_titration, first_titres, with_titration }

with scenarios

test "the last required trial opens the results, and a repeat or a correction doesn't" {
  with_titration(_ => finish_anns_titration())
}

test "REQUIRE needs the teacher, an experiment and a number from 1 to 50" {
  with_titration(_ => {
    for count in ["0", "51", "two"] {
      expect outcome_of("teacher", "REQUIRE titre {count}") == "bad_trial"
    }

    expect outcome_of("teacher", "REQUIRE nope 2") == "no_experiment"
    expect outcome_of("ann", "REQUIRE titre 1") == "teacher_only"
    expect send("teacher", "REQUIRE titre 1\nREQUIRE conc 50") == "OK\nOK"
    expect send("di", "EXPERIMENTS") == """
      EXPERIMENT conc 0.05 mM trials=50 linked=titre
      EXPERIMENT titre 0.05 mL linked=conc
      OK
      """
  })
}

test "the required number and each group's progress survive a restart" {
  with_titration(tokens => {
    finish_anns_titration()
    restart()
    expect send("teacher", "EXPERIMENTS") == """
      EXPERIMENT conc 0.05 mM linked=titre
      EXPERIMENT titre 0.05 mL trials=3 linked=conc
      OK
      """

    expect send("laptop", "HELLO ann {tokens["ann"]}") == "OK"
    expect send("laptop", "PROGRESS conc")
      == "PROGRESS conc ann trials=0/1 closed after=titre off=none mM\nOK"
    expect send("teacher", "PROGRESS titre") == """
      PROGRESS titre ann trials=4/3 open after=titre off=-0.05 mL
      PROGRESS titre bo trials=3/3 open independent off=0.00 mL
      PROGRESS titre cy trials=1/3 closed independent off=0.80 mL
      PROGRESS titre di trials=0/3 closed independent off=none mL
      OK
      """
  })
}

test "lowering the number opens the results at once, and they stay open to a group that saw them" {
  with_titration(_ => {
    expect send("teacher", "REQUIRE titre 2") == "OK"
    expect receive("ann") == """
      {first_titres}
      SUMMARY titre class n=6 median=24.50 spread=0.80 mL
      SUMMARY titre independent n=6 median=24.50 spread=0.80 mL
      """

    expect send("teacher", "REQUIRE titre 4") == "OK"
    expect send("teacher", "PROGRESS titre") == """
      PROGRESS titre ann trials=2/4 open after=titre off=-0.05 mL
      PROGRESS titre bo trials=3/4 closed independent off=-0.30 mL
      PROGRESS titre cy trials=1/4 closed independent off=0.50 mL
      PROGRESS titre di trials=0/4 closed independent off=none mL
      OK
      """

    expect outcome_of("bo", "COMPARE titre") == "not_open"
    expect send("ann", "COMPARE titre")
      == both_overall("titre", "groups=0 median=none spread=none mL")
    expect send("bo", "SUBSCRIBE titre") == "OK"
    expect send("cy", "PUBLISH titre 2 24.30") == "OK"
    expect receive("ann").starts_with("RESULT titre cy 2 24.30 mL independent\nSUMMARY")
    expect receive("bo") == ""
  })
}

// Has di hear its own first trial in conc, which the teacher then closes by requiring a second.
fn close_conc_to_di() {
  expect send("di", "SUBSCRIBE conc") == "OK"
  expect send("di", "PUBLISH conc 1 5.00") == "OK\n{first_conc}"
  expect send("teacher", "REQUIRE conc 2") == "OK"
}

const first_conc = """
  RESULT conc di 1 5.00 mM independent
  SUMMARY conc class n=1 median=5.00 spread=none mM
  SUMMARY conc independent n=1 median=5.00 spread=none mM
  """

test "raising the number silences a subscription, which later gets just what it missed" {
  with_titration(_ => {
    close_conc_to_di()
    expect send("cy", "PUBLISH conc 1 5.20") == "OK"
    expect receive("di") == ""
    expect send("di", "PUBLISH conc 2 5.10") == """
      OK
      RESULT conc cy 1 5.20 mM independent
      RESULT conc di 2 5.10 mM independent
      SUMMARY conc class n=3 median=5.10 spread=0.20 mM
      SUMMARY conc independent n=3 median=5.10 spread=0.20 mM
      """
  })
}

test "a subscriber that missed no value gets a batch on opening only if the links changed" {
  with_titration(_ => {
    close_conc_to_di()
    is_relinked = each(false, true)
    if is_relinked { expect send("teacher", "UNLINK conc") == "OK" }
    expect receive("di") == ""
    expect send("teacher", "REQUIRE conc 1") == "OK"
    expect receive("di") == if is_relinked { first_conc } else { "" }
  })
}
