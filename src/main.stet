// broker --listen HOST:PORT [--data DIR]
//
// Opens each experiment's live results to a lab group once it has committed its own trials.
// The teacher's token is in TEACHER_TOKEN. README.md lists the commands.
import cli
import net
import settings
import system
import tasks
import server/config
import server/listener
import server/rules
import server/saved_state
import ./commands
import ./groups { Groups }
import ./promises  // Its proofs only run if it's imported.
import ./seats { Room, Seats }
import ./state { database, State }
import ./talk

// Only the teacher's commands set up a class, so no other route can invent a group or undo a link.
claim never uses Groups.add except [commands.run_for_teacher]
claim never uses Groups.replace_token except [commands.run_for_teacher]
claim never uses State.add_experiment except [commands.run_for_teacher]
claim never uses State.require_trials except [commands.run_for_teacher]
claim never uses State.link except [commands.run_for_teacher]
claim never uses State.unlink except [commands.run_for_teacher]
claim never uses State.unlink_all except [commands.run_for_teacher]
claim never uses State.link_old_families except [upgrade_old_data]

const min_token_size = 16

data Options is cli.Cli {
  listen: net.Address,  // where clients connect
  data: cli.File?,      // the folder that holds the class's records (data by default)
}

fn run_listener(address: net.Address, teacher_token: config.Tokens) {
  has_listened = listener.serve(
    address.host,
    address.port,
    talk.options,
    port => Console.line("listening on {address.line_with_port(port)}"),
    connection => talk.handle_connection(edit connection, teacher_token),
    talk.send_goodbye,
  )
  if not has_listened { tasks.quit(1) }
}

// It asks first, since a change would keep a broker with a full disk from starting.
fn upgrade_old_data() {
  if database.state().has_old_families() {
    database.change(rules.no_caller(), (state, _) => state.link_old_families())
  }
}

fn read_teacher_token() -> config.Tokens {
  if settings.secret("TEACHER_TOKEN") is some(token) {
    // Wrong tokens aren't throttled on a private network, which a class's is, so a student could
    // soon guess a short one.
    if token.expose().size < min_token_size {
      fail settings.invalid("TEACHER_TOKEN", "needs at least 16 bytes, or it could be guessed")
    }

    if not talk.can_carry_teacher_token(token.expose()) {
      fail settings.invalid("TEACHER_TOKEN", "has to be one word that fits on the sign-in line")
    }
  }

  config.token_from_env("TEACHER_TOKEN", "teacher")
}

fn main() {
  system.private_file_modes()  // so that this machine's other users can't read the results
  options = cli.read<Options>("broker")
  teacher_token = read_teacher_token()
  data: Path = options.data?.path() else "data"
  with saved_state.Store = database.open_in(data, saved_state.Options {}), Seats = Room() {
    database.upkeep().run(() => {
      upgrade_old_data()
      run_listener(options.listen, teacher_token)
    })
  }
}
