// Starting and stopping the broker. Each other subject has a file in scenes/.
import server/scenarios { checkpoint, send_sigterm, set_disk_fault }
import ./scenes/helpers/broker { restart, send, start_broker, with_broker, with_machine }
import ./scenes/helpers/classes { mistaken_links, titre_after_mass, with_mistaken_link }

with scenarios

test "the broker won't start with a teacher's token that's short enough to guess" {
  (size, exit_codes): (Size, List<Int>) = each((15, [2]), (16, []))
  with_machine(() => {
    since = checkpoint()
    start_broker("x".repeat(size))
    scenarios.wait(1s)
    expect since.exit_codes() == exit_codes
  })
}

test "the broker won't start with a teacher's token that no line can carry" {
  token = each(Text("correct horse battery staple"), "x".repeat(1_017))
  with_machine(() => {
    since = checkpoint()
    start_broker(token)
    scenarios.wait(1s)
    expect since.exit_codes() == [2]
  })
}

test "if the broker starts, its teacher can sign in, and one word that fits a line will do" {
  set_time_limit(120s)
  middles: List<Text> =
    List.filled_by(255, i => "{Char(u8(i + 1))}") + List.filled_by(20, i => "x".repeat(990 + i))
  token = "teacher-{each(middles)}-a-token"
  with_machine(() => {
    since = checkpoint()
    start_broker(token)
    scenarios.wait(1s)
    if since.exit_codes().is_empty() {
      expect send("teacher", "TEACHER {token}") == "OK"
    } else {
      expect since.exit_codes() == [2]
      expect token.size > 1_016 or token.bytes.any(byte => byte <= ' ' or byte == 0x7f)
    }
  })
}

test "a broker whose disk is full still starts, and shows its links" {
  with_mistaken_link(() => {
    set_disk_fault(:full)
    restart()
    expect send("teacher", "LINKS") == mistaken_links
    expect send("teacher", "SUBSCRIBE titre") == "OK\n{titre_after_mass}"
  })
}

test "a shutdown doesn't wait for an idle client" {
  with_broker(() => {
    since = checkpoint()
    send_sigterm()
    expect since.exit_codes() == [0]
    expect checkpoint().at - since.at < 1000
  })
}
