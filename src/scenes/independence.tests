// When a group gets a sighting, and what that does to the standing of its values.
import tasks
import server/scenarios { set_disk_fault }
import ./helpers/broker {
  enroll, ok_repeat, on_slow_disk, receive, record_of, restart, send, teacher_view,
}
import ./helpers/classes { with_class }

with scenarios

test "a trial that follows the sight of another group's result isn't independent" {
  with_class(() => {
    expect send("bo", "PUBLISH mass 1 2.0") == "OK"
    expect send("ann", "PUBLISH mass 1 3.0") == "OK"
    expect send("ann", "PUBLISH mass 2 3.2") == "OK"
    expect send("ann", "SUBSCRIBE mass").contains("RESULT mass bo")
    expect send("ann", "PUBLISH mass 3 2.1") == """
      OK
      RESULT mass ann 3 2.1 g after=mass
      SUMMARY mass class n=4 median=2.6 spread=1.0 g
      SUMMARY mass independent n=3 median=3.0 spread=1.2 g
      """
  })
}

test "a group's own results reveal nothing, but the first that's pushed from another does" {
  with_class(() => {
    expect send("ann", "SUBSCRIBE mass") == "OK"
    expect send("ann", "PUBLISH mass 1 3.0").contains("RESULT mass ann 1 3.0 g independent")
    expect send("ann", "PUBLISH mass 2 3.0").contains("RESULT mass ann 2 3.0 g independent")
    expect send("bo", "PUBLISH mass 1 2.0") == "OK"
    expect send("ann", "PUBLISH mass 3 2.0").contains("RESULT mass ann 3 2.0 g after=mass")
  })
}

test "a group that has left isn't counted as seeing what comes later" {
  with_class(() => {
    token = enroll("di")
    expect send("di", "PUBLISH mass 1 3.0") == "OK"
    expect send("di", "SUBSCRIBE mass").starts_with("OK\nRESULT mass di")
    scenarios.close("di")
    expect send("bo", "PUBLISH mass 1 2.0") == "OK"
    expect send("di", "HELLO di {token}\nPUBLISH mass 2 3.1") == "OK\nOK"
    expect teacher_view("mass").has("RESULT mass di 2 3.1 g independent")
  })
}

test "setting the clock back doesn't make a late trial independent, and the record shows it" {
  with_class(() => {
    for group in ["bo", "ann"] { expect send(group, "PUBLISH mass 1 2.0") == "OK" }
    expect send("ann", "SUBSCRIBE mass").contains("RESULT mass bo")
    scenarios.move_clock(-48h)
    expect send("ann", "PUBLISH mass 2 2.04").contains("RESULT mass ann 2 2.0 g after=mass")

    expect record_of("mass")
      == ["bo 1 2 g independent", "ann 1 2 g independent", "ann 2 2.04 g after=mass"]
    expect send("teacher", "RECORD mass").lines().map(line => Text(line.first_bytes(16)))
      == ["ENTRY 2027-03-01", "ENTRY 2027-03-01", "ENTRY 2027-02-27", "OK"]
  })
}

test "a sighting that can't be saved sends no result" {
  with_class(() => {
    for group in ["ann", "bo"] { expect send(group, "PUBLISH mass 1 2.0") == "OK" }
    set_disk_fault(:full)
    expect send("ann", "SUBSCRIBE mass")
      == "OK\nERR down the broker can't save, so reconnect and send that again"
  })
}

test "while one laptop's sighting is being saved, the group's other laptop is sent nothing" {
  with_class(() => {
    expect send("laptop", "HELLO di {enroll("di")}") == "OK"
    expect send("bo", "PUBLISH mass 1 2.0") == "OK"
    expect send("di", "PUBLISH mass 1 3.0") == "OK"
    on_slow_disk(() => {
      for connection in ["di", "laptop"] { expect send(connection, "SUBSCRIBE mass") == "OK" }
      expect receive("di") == "" and receive("laptop") == ""
    })

    for connection in ["di", "laptop"] { expect receive(connection).starts_with("RESULT mass bo") }
  })
}

test "whatever fails as two laptops subscribe at once, a result that either is sent is remembered" {
  with_class(() => {
    expect send("laptop", "HELLO di {enroll("di")}") == "OK"
    for group in ["bo", "di"] { expect send(group, "PUBLISH mass 1 2.0") == "OK" }
    heard = simulate(() => {
      tasks.map(["di", "laptop"], laptop => "{send(laptop, "SUBSCRIBE mass")}\n{receive(laptop)}")
    })

    restart()
    if heard.any(text => text.contains("RESULT")) {
      expect send("teacher", "PROGRESS mass").contains("di trials=1/1 open after=mass")
    }
  })
}

// This runs many times, with a crash, a power loss or a bad disk at each step in turn.
test "whatever fails, a confirmed trial is kept, and what was seen is remembered" {
  with_class(() => {
    token = enroll("di")
    expect send("bo", "PUBLISH mass 1 2.0") == "OK"
    expect send("di", "SUBSCRIBE mass") == "OK"
    heard = simulate(() => "{send("di", "PUBLISH mass 1 3.0")}\n{receive("di")}")

    restart()
    is_kept = teacher_view("mass").has("RESULT mass di 1 3.0 g independent")
    if heard.starts_with("OK") { expect is_kept }

    expect send("laptop", "HELLO di {token}") == "OK"
    expect send("laptop", "PUBLISH mass 1 3.0") == if is_kept { ok_repeat } else { "OK" }
    expect send("laptop", "PUBLISH mass 2 2.0") == "OK"
    view = teacher_view("mass")
    expect view.has("SUMMARY mass class n=3 median=2.0 spread=1.0 g")
    if heard.contains("RESULT") { expect view.has("RESULT mass di 2 2.0 g after=mass") }
  })
}

test "when two subscribers publish at once, each is independent and hears of the other once" {
  with_class(() => {
    for group in ["ann", "bo"] { expect send(group, "SUBSCRIBE mass") == "OK" }
    heard = simulate(only: [], () => {
      tasks.map(["ann", "bo"], group => "{send(group, "PUBLISH mass 1 2.0")}\n{receive(group)}")
    })

    for text in heard {
      expect text.lines().filter(line => line.starts_with("RESULT")).sorted()
        == ["RESULT mass ann 1 2.0 g independent", "RESULT mass bo 1 2.0 g independent"]
    }
  })
}
