// Batches of more than a page.
import server/scenarios
import ./helpers/broker { enroll, receive, send, teacher_token, teacher_view, token_in }
import ./helpers/classes { with_class }

with scenarios

// Has new groups commit the masses from 0 up to `count`, and returns the lines that report them.
fn fill_mass(count: Int) -> List<Text> {
  var lines = List<Text>()
  for first in 0..count by 500 {
    group = "bench-{first}"
    _ = enroll(group)
    var requests = List<Text>()
    for value in first..min(first + 500, count) {
      trial = (value - first) / 10 + 1
      fields = "mass {group} {trial} {value}.0 g independent"
      if value % 10 == 0 {
        requests.push("PUBLISH mass {trial} {value}")
        lines.push("RESULT {fields}")
      } else {
        requests.push("CORRECT mass {trial} {value} typo")
        lines.push("CORRECTION {fields} original={value - value % 10}.0")
      }
    }

    all_ok = "OK\n".repeat(requests.size)
    replies = scenarios.write_bytes_until(group, "{requests.join("\n")}\n", 1m, reply => {
      reply.bytes().size >= all_ok.size
    })

    expect replies.bytes() == all_ok
  }

  lines
}

test "around the end of a page, each result comes once and the summaries come last" {
  set_time_limit(120s)
  with_class(() => {
    results = fill_mass(each(2_499, 2_500, 2_501))
    view = teacher_view("mass")
    expect view[1..view.size - 2] == results
    expect view.last_items(2).all(line => line.starts_with("SUMMARY"))
  })
}

test "a change of links between pages starts the batch again" {
  set_time_limit(120s)
  with_class(() => {
    expect send("teacher", "EXPERIMENT moles 0.01 mol") == "OK"
    results = fill_mass(2_600)
    expect send("slow", "TEACHER {teacher_token}\nSUBSCRIBE mass").contains("SUMMARY")

    // The first starts a batch, which stalls in its first page since nobody is reading.
    for line in ["LINK mass moles", "UNLINK mass"] { expect send("teacher", line) == "OK" }
    heard = receive("slow").lines().map(line => Text(line))
    expect heard[..heard.size - 2] == results[..2_500] + results
    expect heard.last_items(2) == teacher_view("mass").last_items(2)
  })
}

test "a new token lets its group in, even if the old one's connections have stopped reading" {
  set_time_limit(120s)
  with_class(() => {
    expect send("teacher", "EXPERIMENT moles 0.01 mol") == "OK"
    results = fill_mass(2_600)
    stolen = token_in(send("teacher", "GROUP di"))
    thieves = List.filled_by(16, i => "thief-{i}")
    for thief in thieves {
      expect send(thief, "HELLO di {stolen}\nPUBLISH mass 1 0\nSUBSCRIBE mass").contains("SUMMARY")
    }

    expect send("teacher", "LINK mass moles") == "OK"  // This starts a batch that no thief reads.
    expect send("di", "HELLO di {token_in(send("teacher", "TOKEN di"))}") == "OK"

    // A thief gets no more than the page that was already on its way.
    for thief in thieves {
      expect receive(thief) == "{results[..2_500].join("\n")}\nERR bad_token that token isn't valid"
    }
  })
}
