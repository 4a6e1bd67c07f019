// Reads the lines of a client that has signed in. Blank ones are dropped here, and nowhere else.
import tasks
import server/listener
import ./protocol { max_line_size }

// Waits for the next line, or until `is_interrupted` holds after a wake of `key`. Returns none if
// it was interrupted, or the line was blank.
pub fn read_request(
  edit connection: listener.Connection,
  key: tasks.Notify,
  is_interrupted: concurrent nonblocking fn() -> Bool,
) -> List<u8>? {
  line = try connection.read_line_or(max_line_size, key, is_interrupted)
  if is_blank(line) { none } else { line }
}

// Takes in what has already arrived, until the next request is at the front of the buffer. It
// doesn't wait for the client, and leaves that request for `read_request`.
pub fn read_ahead(edit connection: listener.Connection) {
  loop {
    if next_line(connection) is some(line) {
      if is_too_long(line) or not is_blank(line) { return }
      connection.skip(line.size + 1)
    } else {
      if Net.peek(connection.socket) is not :has_input { return }

      // A client that has finished sending is still owed its batch.
      connection.fill_buffer() catch :closed { return }
    }
  }
}

// Whether the line at the front of the buffer is a PUBLISH or a CORRECT. Call `read_ahead` first.
pub fn is_commit_next(connection: listener.Connection) -> Bool {
  next_line(connection) is some(line) and protocol.is_commit(line)
}

// Returns the first buffered line, if it can be answered without waiting for the client. One that's
// too long is refused without waiting for its end.
fn next_line(connection: listener.Connection) -> [u8]? {
  (line, rest) = connection.buffered().cut('\n')
  if rest is not none or is_too_long(line) { line } else { none }
}

fn is_too_long(line: [u8]) -> Bool { (line.strip_suffix("\r") else line).size > max_line_size }

fn is_blank(line: [u8]) -> Bool { line.trim().is_empty() }
