// A batch gives way to the trials and corrections that are next in turn, and to nothing else.
import tasks
import server/scenarios { write_bytes }
import ./helpers/broker { on_slow_disk, receive, record_of, send, without_explanation }
import ./helpers/classes { both_overall, class_groups, with_bos_titre, with_class }
import ./helpers/lesson { lesson_experiments, with_lesson }

with scenarios

test "trials that are sent together are all answered before the first batch, and are independent" {
  with_bos_titre(_ => {
    trials = "PUBLISH titre 1 24.20\nPUBLISH titre 2 24.30\nPUBLISH titre 3 24.40"
    expect send("ann", "SUBSCRIBE titre\n{trials}") == """
      OK
      OK
      OK
      OK
      RESULT titre bo 1 24.10 mL independent
      RESULT titre ann 1 24.20 mL independent
      RESULT titre ann 2 24.30 mL independent
      RESULT titre ann 3 24.40 mL independent
      SUMMARY titre class n=4 median=24.25 spread=0.20 mL
      SUMMARY titre independent n=4 median=24.25 spread=0.20 mL
      """

    expect send("ann", "PUBLISH titre 4 24.10")
      .starts_with("OK\nRESULT titre ann 4 24.10 mL after=titre\n")
  })
}

const anns_first_batch = """
  RESULT titre bo 1 24.10 mL independent
  RESULT titre ann 1 24.20 mL independent
  SUMMARY titre class n=2 median=24.15 spread=0.10 mL
  SUMMARY titre independent n=2 median=24.15 spread=0.10 mL
  """

test "half a line holds no batch back" {
  with_bos_titre(_ => {
    typed = "SUBSCRIBE titre\nPUBLISH titre 1 24.20\nPUBLISH titre 2 24"
    expect write_bytes("ann", typed, 10s).bytes() == "OK\nOK\n{anns_first_batch}\n"
    expect send("ann", ".30").starts_with("OK\nRESULT titre ann 2 24.30 mL after=titre\n")
  })
}

test "a comparison keeps its turn between two trials" {
  with_bos_titre(_ => {
    expect send("ann", "PUBLISH titre 1 24.20\nCOMPARE titre\nPUBLISH titre 2 24.30") == """
      OK
      BENCH titre ann n=1 median=24.20 independent_n=1 independent_median=24.20 mL
      BENCH titre bo n=1 median=24.10 independent_n=1 independent_median=24.10 mL
      {both_overall("titre", "groups=2 median=24.15 spread=0.10 mL")}
      OK
      """

    expect record_of("titre")[1..] == ["ann 1 24.2 mL independent", "ann 2 24.3 mL after=titre"]
  })
}

test "whatever is sent in one write, each reply and batch comes in its turn" {
  set_time_limit(120s)
  with_lesson(lesson_experiments[..2], each(0..40), (edit lesson) => {
    lesson.class.link("a", "b")
    lesson.request("teacher", "LINK a b", "OK")
    lesson.require_trials("a", lesson.pick([1, 1, 2]))

    // Only the sender is subscribed, since the others' batches could be split anywhere.
    for _ in 0..6 {
      group = lesson.pick(class_groups)
      lesson.subscribe(group, "a")
      lesson.send_burst(group)
      lesson.class.unsubscribe(group, "a")
      lesson.request(group, "UNSUBSCRIBE a", "OK")
    }

    lesson.audit()
  })
}

// Returns the first two words of each line that has been pushed to a connection.
fn receive_outline(connection: Str) -> List<Text> {
  receive(connection).lines().map(line => line.words().list().first_items(2).join(" "))
}

fn batch_outline(experiment: Str, results: Size) -> List<Text> {
  List.filled(results, "RESULT {experiment}") + List.filled(2, "SUMMARY {experiment}")
}

test "wherever a write is split, what arrives while a trial is being saved goes before the batch" {
  set_time_limit(120s)
  later = "PUBLISH titre 2 24.30\n\nPUBLISH titre 3 24.40\n"
  at = each(0..later.size)
  with_bos_titre(_ => {
    expect send("ann", "SUBSCRIBE titre") == "OK"
    on_slow_disk(() => {
      for part in ["PUBLISH titre 1 24.20\n{later[..at]}", later[at..]] {
        expect write_bytes("ann", part, 1s).bytes().is_empty()
      }
    })

    expect receive_outline("ann") == List.filled(3, Text("OK")) + batch_outline("titre", 4)
    expect record_of("titre").all(entry => entry.ends_with("independent"))
  })
}

test "a trial that arrives once a batch has begun follows that batch, but goes before the next" {
  with_bos_titre(_ => {
    expect send("teacher", "EXPERIMENT conc 0.05 mM") == "OK"
    expect send("bo", "PUBLISH conc 1 5") == "OK"
    expect send("ann", "SUBSCRIBE titre\nSUBSCRIBE conc") == "OK\nOK"

    on_slow_disk(20s, () => {
      expect write_bytes("ann", "PUBLISH titre 1 24.20\nPUBLISH conc 1 6\n", 5m).bytes()
        == "OK\nOK\n"

      // Titre's batch has now begun, and its sighting is being saved.
      expect send("ann", "PUBLISH titre 2 24.30\nPUBLISH conc 2 7") == ""
    })

    outline = receive_outline("ann")
    expect outline.first_items(6) == batch_outline("titre", 2) + List.filled(2, Text("OK"))
    expect record_of("titre").last() == "ann 2 24.3 mL after=titre"
    expect record_of("conc").last() == "ann 2 7 mM independent"
  })
}

test "a trial that can't even be read is still answered before a batch begins" {
  (value, reply): (List<u8>, Text) =
    each(([0xff], "unknown"), (List.filled(9_000, u8('1')), "too_long"))
  with_bos_titre(_ => {
    typed = concat(["SUBSCRIBE titre\nPUBLISH titre 1 24.20\nPUBLISH titre 2 ", value, "\n"])
    heard = write_bytes("ann", typed, 10s).bytes().utf8_lossy()
    expect heard.lines().first_items(3).map(line => without_explanation(line))
      == ["OK", "OK", reply]
  })
}

test "when two groups paste their trials at once, every trial is independent" {
  with_class(() => {
    typed = "SUBSCRIBE mass\nPUBLISH mass 1 2\nPUBLISH mass 2 2\nCORRECT mass 2 3 typo"
    heard = simulate(only: [], () => {
      tasks.map(class_groups[..2], group => "{send(group, typed)}\n{receive(group)}")
    })

    for text in heard { expect text.count(" g independent") == 6 }
  })
}
