// Nothing that a group is sent depends on the values that it may not see.
import server/scenarios { write_bytes }
import /src/quantity { Value }
import ./helpers/broker { enroll, ok_repeat, send }
import ./helpers/classes { with_class, with_titration, with_titres_seen }
import ./helpers/lesson { Client, lesson_experiments, with_lesson }

with scenarios

// Every kind of request that commits nothing, with the trial numbers and values that others use.
fn probes() -> Text {
  var lines = List<Text>()
  for name in lesson_experiments.map(it => it.name) + [Text("missing")] {
    for command in ["UNSUBSCRIBE", "SUBSCRIBE", "COMPARE", "RECORD", "UNLINK"] {
      lines.push("{command} {name}")
    }

    for value in ["0", "-5", "1e9"] {
      for number in [0, 2, 3] { lines.push("PUBLISH {name} {number} {value}") }
      for number in [1, 2] { lines.push("CORRECT {name} {number} {value} a guess") }
    }

    lines.extend([
      "PUBLISH {name} 1 2e9",
      "EXPERIMENT {name} 1 g",
      "REQUIRE {name} 1",
      "LINK a {name}",
      "UNLINK a {name}",
    ])
  }

  lines.extend(["GROUP ann", "TOKEN ann", "HELLO ann guess", "TEACHER guess", "RESULTS", "LINKS"])
  lines.join("\n")
}

test "all that a group is sent before it commits is the same, whatever the others have done" {
  set_time_limit(120s)
  with_lesson(lesson_experiments, each(0..8), (edit lesson) => {
    outsider = Client { connection: "di", group: "di" }
    lesson.tokens["di"] = enroll("di")
    in_empty_class = send("di", probes())
    expect in_empty_class.lines().size == probes().lines().size

    for _ in 0..52 {
      lesson.take_random_step()
      pushed = write_bytes("di", "", 1s)
      expect pushed.bytes().is_empty()
      if pushed.is_closed() { lesson.reconnect(outsider) }  // The broker was restarted.
      expect send("di", probes()) == in_empty_class

      // These two show what the teacher has set.
      expect send("di", "EXPERIMENTS") == lesson.class.listing()
      for it in lesson_experiments { lesson.check_progress(outsider, it.name) }
    }
  })
}

// Returns all that cy is sent. It commits in moles, but not in mass, which is linked to it.
fn heard_by_cy(ann_mass: Value, bo_mass: Value, reason: Str) -> List<Text> {
  var heard = List<Text>()
  with_class(() => {
    for line in ["EXPERIMENT moles 0.01 mol", "LINK mass moles"] {
      expect send("teacher", line) == "OK"
    }

    heard.push(send("cy", "SUBSCRIBE mass\nSUBSCRIBE moles\nPUBLISH moles 1 0.5"))
    for (group, line) in [
      ("ann", "PUBLISH mass 1 {ann_mass}"),
      ("bo", "PUBLISH mass 1 {bo_mass}"),
      ("bo", "PUBLISH moles 1 0.4"),
      ("ann", "SUBSCRIBE mass"),
      ("ann", "CORRECT mass 1 {bo_mass} {reason}"),
      ("ann", "PUBLISH moles 1 0.6"),
      ("bo", "CORRECT moles 1 0.45 {reason}"),
    ] {
      expect send(group, line).starts_with("OK")
      heard.push(send("cy", "EXPERIMENTS\nCORRECT mass 1 2 a guess\nSUBSCRIBE moles"))
    }
  })

  heard
}

test "nothing in a linked experiment depends on the values that a group may not see" (
  ann_mass: Value,
  bo_mass: Value,
) {
  heard = heard_by_cy(ann_mass, bo_mass, "the mass was {bo_mass}")
  expect heard == heard_by_cy(2, 3, "a typo")
  expect heard.any(text => text.contains("CORRECTION moles bo 1 0.45 mol"))
}

// Returns all that ann is sent while it's one trial short in titre, but has conc open.
fn heard_by_ann(cy_titre: Value, bo_titre: Value) -> List<Text> {
  var heard = List<Text>()
  with_titration(_ => {
    heard.push(send("ann", "PUBLISH conc 1 5"))
    for (group, line) in [
      ("cy", "PUBLISH titre 2 {cy_titre}\nPUBLISH titre 3 {cy_titre}"),
      ("bo", "COMPARE titre"),
      ("bo", "CORRECT titre 1 {bo_titre} misread"),
      ("bo", "PUBLISH conc 1 6"),
    ] {
      is_repeat = line.starts_with("CORRECT") and bo_titre == 24.80
      expect send(group, line).ends_with(if is_repeat { ok_repeat } else { "OK" })
      for name in ["titre", "conc"] {
        for command in ["COMPARE", "PROGRESS", "SUBSCRIBE"] {
          heard.push(send("ann", "{command} {name}"))
        }
      }
    }
  })

  heard
}

test "nothing that a group with too few trials is sent depends on the others' values" (
  cy_titre: Value,
  bo_titre: Value,
) {
  set_time_limit(120s)
  heard = heard_by_ann(cy_titre, bo_titre)
  expect heard == heard_by_ann(24, 24.80)
  expect heard.any(text => text.contains("BENCH conc bo"))
}

test "until a group has seen a result, its PROGRESS doesn't depend on the others' values" (
  value: Value,
) {
  with_titres_seen(_ => {
    before = ["bo", "cy", "di"].map(group => send(group, "PROGRESS titre"))
    for trial in 1..=3 {
      expect send("ann", "CORRECT titre {trial} {value} misread").starts_with("OK")
    }

    expect ["bo", "cy", "di"].map(group => send(group, "PROGRESS titre")) == before
  })
}
