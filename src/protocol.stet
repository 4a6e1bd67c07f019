// Parses a line into a sign-in or a request. README.md lists the commands.
import ./names { Name, Reason, Unit }
import ./quantity { Number, Step, Value }
import ./rejection { Rejection }
import ./trials { TrialNumber }

pub const max_line_size = 1_024

// A connection's first line.
pub type SignIn = teacher(token: Text) | group(name: Name, token: Text)

pub type Request =
  | list_experiments
  | subscribe(experiment: Name)
  | unsubscribe(experiment: Name)
  | show_progress(experiment: Name)
  | compare(experiment: Name)
  | group(GroupCommand)
  | teacher(TeacherCommand)

pub type GroupCommand =
  | publish(experiment: Name, trial: TrialNumber, value: Value)
  | correct(experiment: Name, trial: TrialNumber, value: Value, reason: Reason)

pub type TeacherCommand =
  | add_experiment(name: Name, step: Step, unit: Unit)
  | require_trials(experiment: Name, count: TrialNumber)
  | link(first: Name, second: Name)
  | unlink(first: Name, second: Name)
  | unlink_all(experiment: Name)
  | list_links
  | show_record(experiment: Name)
  | add_group(name: Name)
  | replace_token(group: Name)

pub fn parse_sign_in(line: [u8]) -> SignIn {
  match parse_words(line)[..] {
    ["TEACHER", token] => :teacher(token)
    ["HELLO", name, token] => :group(parse_name(name), token)
    else => fail Rejection.sign_in
  }
}

pub fn parse_request(line: [u8]) -> Request {
  // The feed goes by `is_commit` to let a value pass a batch, so no other line may commit one.
  claim if succeeds { (result is :group(_)) == is_commit(line) }

  words = parse_words(line)
  if is_commit(line) { return :group(parse_commit(words)) }
  match words[..] {
    ["EXPERIMENTS"] => :list_experiments
    ["SUBSCRIBE", experiment] => :subscribe(parse_name(experiment))
    ["UNSUBSCRIBE", experiment] => :unsubscribe(parse_name(experiment))
    ["PROGRESS", experiment] => :show_progress(parse_name(experiment))
    ["COMPARE", experiment] => :compare(parse_name(experiment))
    ["EXPERIMENT", name, step, unit] =>
      :teacher(:add_experiment(parse_name(name), parse_step(step), parse_unit(unit)))
    ["REQUIRE", experiment, count] =>
      :teacher(:require_trials(parse_name(experiment), parse_trial(count)))
    ["LINK", first, second] => :teacher(:link(parse_name(first), parse_name(second)))
    ["UNLINK", first, second] => :teacher(:unlink(parse_name(first), parse_name(second)))
    ["UNLINK", experiment] => :teacher(:unlink_all(parse_name(experiment)))
    ["LINKS"] => :teacher(:list_links)
    ["RECORD", experiment] => :teacher(:show_record(parse_name(experiment)))
    ["GROUP", name] => :teacher(:add_group(parse_name(name)))
    ["TOKEN", group] => :teacher(:replace_token(parse_name(group)))
    else => fail Rejection.unknown
  }
}

// Whether a line is a PUBLISH or a CORRECT, even one that can't be parsed.
pub fn is_commit(line: [u8]) -> Bool {
  command = line.words().first() else return false
  command.equals_no_case_ascii("PUBLISH") or command.equals_no_case_ascii("CORRECT")
}

fn parse_commit(words: [Text]) -> GroupCommand {
  match words {
    ["PUBLISH", experiment, trial, value] =>
      :publish(parse_name(experiment), parse_trial(trial), parse_value(value))
    ["CORRECT", experiment, trial, value, ..] => :correct(
      parse_name(experiment),
      parse_trial(trial),
      parse_value(value),
      parse_reason(words[4..]),
    )
    else => fail Rejection.unknown
  }
}

// People type these lines, so the command may be in either case.
fn parse_words(line: [u8]) -> List<Text> {
  text = line.utf8() else fail Rejection.unknown
  var words = text.words().map(word => Text(word))
  if not words.is_empty() { words[0] = words[0].upper_ascii() }
  words
}

fn parse_name(word: Str) -> Name { Name.of(word) else fail Rejection.bad_name }

fn parse_unit(word: Str) -> Unit { Unit.of(word) else fail Rejection.bad_unit }

// The rule on the first word isn't part of the type Reason, since earlier brokers saved any word.
fn parse_reason(words: [Text]) -> Reason {
  if words.first() is some(word) and may_continue_number(word) { fail Rejection.bad_reason }
  Reason.of(words.join(" ")) else fail Rejection.bad_reason
}

// Whether a word could be the rest of a number with a space in it, such as 1 250 or 2.4 x 10^-3.
fn may_continue_number(word: Str) -> Bool {
  word is "x" | "X" | "×" | "*" or word.bytes.any(byte => byte.is_digit())
}

fn parse_step(word: Str) -> Step {
  Step.of(Number.read(word) else fail Rejection.bad_step) else fail Rejection.bad_step
}

fn parse_value(word: Str) -> Value {
  Value.of(Number.read(word) else fail Rejection.bad_value) else fail Rejection.bad_value
}

fn parse_trial(word: Str) -> TrialNumber {
  TrialNumber.of(word.parse_digits(10) else fail Rejection.bad_trial) else fail Rejection.bad_trial
}
