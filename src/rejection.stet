// Why a request was rejected. The client gets "ERR", the case's name and its explanation.
pub table Rejection | explanation: Str {
  unknown           | "there's no such command, or it has the wrong number of words"
  sign_in           | "sign in first"
  bad_token         | "that token isn't valid"
  try_later         | "too many wrong tokens have come from your address"
  crowded           | "a group can have 16 connections at once"
  bad_name          | "a name is 1 to 32 lower-case letters, digits and hyphens"
  bad_unit          | "a unit is one printable word of up to 32 bytes"
  bad_step          | "a step is above 0 and at most 1e9, with up to 9 decimal places"
  bad_value         | "a value is from -1e9 to 1e9, with up to 9 decimal places"
  bad_reason        | "a value is one word, such as 2.4e-3, and then comes a printable reason of up to 200 bytes, whose first word has no digit and isn't a times sign"
  bad_trial         | "a trial's number is from 1 to 50"
  groups_only       | "only a group may do that"
  teacher_only      | "only the teacher may do that"
  no_group          | "there's no such group"
  no_experiment     | "there's no such experiment"
  no_link           | "there's no link between just those two, and LINKS lists the ones there are"
  no_trial          | "your group hasn't published that trial"
  not_open          | "your group needs more trials there first, and PROGRESS shows how many"
  out_of_order      | "number your trials 1, 2, 3 and so on"
  committed         | "that trial was committed with another value, so use CORRECT"
  superseded        | "that correction has been replaced, and going back on purpose takes a new reason"
  too_many          | "a trial can be corrected 9 times"
  exists            | "that name is taken"
  full              | "the class has no room for another"
}
