// COMPARE, and when its reply counts as a sighting.
import tasks
import server/scenarios { set_disk_fault }
import ./helpers/broker { on_slow_disk, outcome_of, receive, record_of, restart, send }
import ./helpers/classes { both_overall, finish_anns_titration, with_titration }

with scenarios

const bos_bench = "BENCH titre bo n=3 median=24.20 independent_n=3 independent_median=24.20 mL"

test "each group has one vote in a comparison, and a nudge moves only the class's side" {
  with_titration(_ => {
    finish_anns_titration()
    for trial in 2..=15 { expect send("cy", "PUBLISH titre {trial} 30") == "OK" }
    expect receive("ann").contains("SUMMARY titre class n=22 median=30.00 spread=5.20 mL")

    for (median, overall) in [
      ("24.15", "median=24.20 spread=5.85"),
      ("24.25", "median=24.25 spread=5.80"),
    ] {
      expect send("teacher", "COMPARE titre") == """
        BENCH titre ann n=4 median={median} independent_n=3 independent_median=24.10 mL
        {bos_bench}
        BENCH titre cy n=15 median=30.00 independent_n=15 independent_median=30.00 mL
        OVERALL titre class groups=3 {overall} mL
        OVERALL titre independent groups=3 median=24.20 spread=5.90 mL
        OK
        """

      expect send("ann", "CORRECT titre 3 24.30 misread").starts_with("OK")
    }
  })
}

fn finish_cys_titration() {
  expect send("cy", "PUBLISH titre 2 24.30\nPUBLISH titre 3 24.40") == "OK\nOK"
}

test "a comparison is a sighting exactly if it lists another group, and that outlasts a crash" {
  with_titration(tokens => {
    expect send("bo", "COMPARE titre")
      == "{bos_bench}\n{both_overall("titre", "groups=1 median=24.20 spread=none mL")}"
    expect send("bo", "PUBLISH conc 1 5.00") == "OK"
    finish_cys_titration()
    expect send("bo", "COMPARE titre") == """
      {bos_bench}
      BENCH titre cy n=3 median=24.40 independent_n=3 independent_median=24.40 mL
      {both_overall("titre", "groups=2 median=24.30 spread=0.20 mL")}
      """

    restart(:kill)
    scenarios.close("bo")
    expect send("bo", "HELLO bo {tokens["bo"]}\nPUBLISH conc 2 5.10") == "OK\nOK"
    expect record_of("conc") == ["bo 1 5 mM independent", "bo 2 5.1 mM after=titre"]
  })
}

test "a group with no independent value is listed, but left out of OVERALL independent" {
  with_titration(_ => {
    finish_anns_titration()
    expect send("ann", "PUBLISH conc 1 9") == "OK"
    expect send("di", "PUBLISH conc 1 5") == "OK"
    expect send("teacher", "COMPARE conc") == """
      BENCH conc ann n=1 median=9.00 independent_n=0 independent_median=none mM
      BENCH conc di n=1 median=5.00 independent_n=1 independent_median=5.00 mM
      OVERALL conc class groups=2 median=7.00 spread=4.00 mM
      OVERALL conc independent groups=1 median=5.00 spread=none mM
      OK
      """
  })
}

test "a comparison is rounded once, from the exact medians" {
  with_titration(_ => {
    zeros = each("", "0.00000000")
    expect outcome_of(each("teacher", "ann"), "COMPARE mass") == "no_experiment"
    expect send("teacher", "EXPERIMENT mass {zeros}1 g") == "OK"
    expect send("ann", "PUBLISH mass 1 {zeros}2\nPUBLISH mass 2 {zeros}3") == "OK\nOK"
    expect send("bo", "PUBLISH mass 1 {zeros}3") == "OK"
    expect send("teacher", "COMPARE mass") == """
      BENCH mass ann n=2 median={zeros}2 independent_n=2 independent_median={zeros}2 g
      BENCH mass bo n=1 median={zeros}3 independent_n=1 independent_median={zeros}3 g
      {both_overall("mass", "groups=2 median={zeros}3 spread={zeros}0 g")}
      """
  })
}

test "a comparison that lists another group isn't sent if its sighting can't be saved" {
  with_titration(_ => {
    finish_cys_titration()
    set_disk_fault(:full)
    expect outcome_of("bo", "COMPARE titre") == "down"
    expect send("teacher", "COMPARE titre").starts_with(bos_bench)
  })
}

test "while a comparison's sighting is being saved, neither of the group's laptops gets it" {
  with_titration(tokens => {
    finish_cys_titration()
    expect send("laptop", "HELLO bo {tokens["bo"]}") == "OK"
    on_slow_disk(() => {
      for connection in ["bo", "laptop"] { expect send(connection, "COMPARE titre") == "" }
    })

    for connection in ["bo", "laptop"] { expect receive(connection).contains("BENCH titre cy") }
  })
}

test "a comparison that's overtaken by the teacher shows no other group, and marks nobody" {
  with_titration(_ => {
    finish_cys_titration()
    expect send("bo", "PUBLISH titre 4 24.20") == "OK"
    (line, expected) = each(
      ("REQUIRE titre 4", "OVERALL titre class groups=1"),
      ("REQUIRE titre 5", "ERR not_open"),
      ("TOKEN bo", "ERR bad_token"),
    )

    // Until the teacher's change is on disk, bo's comparison seems to list cy.
    on_slow_disk(() => {
      expect send("teacher", line) == ""
      expect send("bo", "COMPARE titre") == ""
    })

    reply = receive("bo")
    expect reply.contains(expected) and not reply.contains("BENCH titre cy")
    expect receive("teacher").starts_with("OK")
    expect send("teacher", "PROGRESS titre").count("independent") == 4
  })
}

test "whatever fails, a comparison that was sent is remembered, and so is a confirmed REQUIRE" {
  with_titration(tokens => {
    finish_cys_titration()
    (heard, reply) =
      simulate(() => (send("bo", "COMPARE titre"), send("teacher", "REQUIRE titre 4")))

    restart()
    expect send("laptop", "HELLO bo {tokens["bo"]}\nPUBLISH conc 1 5") == "OK\nOK"
    if heard.contains("BENCH") { expect record_of("conc") == ["bo 1 5 mM after=titre"] }
    if reply == "OK" {
      expect send("teacher", "EXPERIMENTS").contains("mL trials=4")
    }
  })
}

test "when groups look just as the number rises, exactly those that saw a result are marked" {
  with_titration(_ => {
    finish_cys_titration()
    (compared, pushed, _) = simulate(
      only: [],
      () => tasks.all(
        () => send("bo", "COMPARE titre"),
        () => "{send("cy", "SUBSCRIBE titre")}\n{receive("cy")}",
        () => send("teacher", "REQUIRE titre 4"),
      ),
    )
    for (group, has_seen, off) in [
      ("bo", compared.contains("BENCH"), "-0.15"),
      ("cy", pushed.contains("RESULT"), "0.05"),
    ] {
      ending = if has_seen { "open after=titre off={off}" } else { "closed independent off=none" }
      expect send(group, "PROGRESS titre") == "PROGRESS titre {group} trials=3/4 {ending} mL\nOK"
    }
  })
}
