# Share Before You See

A TCP broker for a chemistry class. A lab group that subscribes to an experiment hears nothing until it publishes its own measurement, or as many trials as the teacher requires. It then gets everyone's results as they come, with the median and the spread. The broker remembers who has seen what, so it can also give an *independent* summary, of just the measurements that were made before their authors saw a revealing result.

## Running it

    stet build
    export TEACHER_TOKEN=$(openssl rand -hex 16); echo $TEACHER_TOKEN
    tmp/main --listen 127.0.0.1:7000 --data data

One broker serves one class, and keeps its records in the data folder. Listen on `0.0.0.0:7000` to let the benches in. Nothing is encrypted, so use a network on which students can't read each other's traffic. The teacher's token is one printable word of 16 to 1,016 bytes. Make it at random, since nothing slows down guesses from a private network.

Connect with any line client, such as `nc 127.0.0.1 7000`. Below, `>` marks what's typed. The teacher sets up an experiment whose burettes read to 0.05 mL, and hands each group its token:

    > TEACHER <teacher's token>
    OK
    > EXPERIMENT titre 0.05 mL
    OK
    > GROUP ann
    OK <ann's token>
    > GROUP bo
    OK <bo's token>

Bo's group publishes:

    > HELLO bo <bo's token>
    OK
    > PUBLISH titre 1 24.10
    OK

Ann's group sees that only after publishing its own. Nudging its value afterward doesn't move the independent summary:

    > HELLO ann <ann's token>
    OK
    > SUBSCRIBE titre
    OK
    > PUBLISH titre 1 24.90
    OK
    RESULT titre bo 1 24.10 mL independent
    RESULT titre ann 1 24.90 mL independent
    SUMMARY titre class n=2 median=24.50 spread=0.80 mL
    SUMMARY titre independent n=2 median=24.50 spread=0.80 mL
    > CORRECT titre 1 24.20 misread the burette
    OK
    CORRECTION titre ann 1 24.20 mL after=titre original=24.90
    SUMMARY titre class n=2 median=24.15 spread=0.10 mL
    SUMMARY titre independent n=2 median=24.50 spread=0.80 mL

## A lesson with several trials
If one trial opens the results, a subscriber's later trials aren't independent, unless they're sent together with it. So in another class, the teacher asks for three, before the groups begin:

    > REQUIRE titre 3
    OK

Bo's group publishes 24.80, 24.10 and 24.20, and Cy's 25.00. Ann's hears nothing until its third trial:

    > SUBSCRIBE titre
    OK
    > PUBLISH titre 1 24.90
    OK
    > PUBLISH titre 2 24.00
    OK
    > PROGRESS titre
    PROGRESS titre ann trials=2/3 closed independent off=none mL
    OK
    > PUBLISH titre 3 24.10
    OK
    RESULT titre bo 1 24.80 mL independent
    RESULT titre bo 2 24.10 mL independent
    RESULT titre bo 3 24.20 mL independent
    RESULT titre cy 1 25.00 mL independent
    RESULT titre ann 1 24.90 mL independent
    RESULT titre ann 2 24.00 mL independent
    RESULT titre ann 3 24.10 mL independent
    SUMMARY titre class n=7 median=24.20 spread=0.80 mL
    SUMMARY titre independent n=7 median=24.20 spread=0.80 mL
    > PROGRESS titre
    PROGRESS titre ann trials=3/3 open after=titre off=-0.10 mL
    OK

`off` is the group's median less the class's. That would give the class's median away, so Ann's line has `off=none` until Ann has seen the results. The teacher sees who's behind and that Cy is reading high, and compares the groups that have finished, with one vote each:

    > PROGRESS titre
    PROGRESS titre ann trials=3/3 open after=titre off=-0.10 mL
    PROGRESS titre bo trials=3/3 open independent off=0.00 mL
    PROGRESS titre cy trials=1/3 closed independent off=0.80 mL
    OK
    > COMPARE titre
    BENCH titre ann n=3 median=24.10 independent_n=3 independent_median=24.10 mL
    BENCH titre bo n=3 median=24.20 independent_n=3 independent_median=24.20 mL
    OVERALL titre class groups=2 median=24.15 spread=0.10 mL
    OVERALL titre independent groups=2 median=24.15 spread=0.10 mL
    OK

The number can change at any time. Raising it never shuts out a group that has already seen another's result there.

## The protocol
A request is one line of UTF-8. Its reply ends with a line that starts with `OK`, or is `ERR word explanation` (src/rejection.stet lists the usual words). A write is on disk before its `OK`. A `PUBLISH` or `CORRECT` gets just `OK` if it added a value to the record, and `OK repeat explanation` if it was accepted but added none.

| Who | Request | What it does |
|-|-|-|
| Anyone | `TEACHER token`, `HELLO group token` | Signs in. This has to be the first line. |
| Both | `EXPERIMENTS` | Lists each experiment's step and unit, its `trials=n` if that's above 1, and all that a chain of links reaches from it. |
| Both | `SUBSCRIBE experiment`, `UNSUBSCRIBE experiment` | Starts or stops its results on this connection. The teacher needn't publish first. |
| Both | `PROGRESS experiment` | Gives a group's trials and the number required, whether the experiment is `open` or `closed` to it, the standing that its next value would get, and `off`, its median less the class's. The teacher gets a line for every group, and a group just its own. `off` is `none` for a group with no trials. A group's own line also has `none` while the experiment is closed to it, or has others' results and it has seen none of them. |
| Both | `COMPARE experiment` | Lists the medians of each group that has the required trials, and then the median and spread of those. It's `ERR not_open` while the experiment is closed to the group that asks. A reply that lists another group counts as seeing its result. |
| A group | `PUBLISH experiment trial value` | Commits trial 1, 2, 3 and so on. It's safe to send twice: the same trial with the same value is `OK repeat`, and counts once. |
| A group | `CORRECT experiment trial value reason…` | Gives a trial a new value, and keeps the earlier ones. The value that it already has is `OK repeat`. It's `ERR superseded` if that value and reason are on the trial's record and its latest value is another, so going back on purpose takes a new reason. |
| The teacher | `EXPERIMENT name step unit` | Adds an experiment, whose instruments read to `step`. |
| The teacher | `REQUIRE experiment n` | Sets how many trials a group needs before the experiment opens to it, from 1 to 50. It starts at 1. |
| The teacher | `LINK a b` | Says that two experiments reveal each other's answers. So do any two that a chain of links joins. |
| The teacher | `UNLINK a b` | Removes that one link, named in either order. It's `ERR no_link` if there's none, even if a chain joins the two. |
| The teacher | `UNLINK a` | Removes every link that names `a`, so any chain through it breaks. |
| The teacher | `LINKS` | Lists each link as `LINK a b`, with the names and the lines in the order that `EXPERIMENTS` uses. |
| The teacher | `GROUP name`, `TOKEN name` | Enrolls a group, or replaces its token. The reply has the token. |
| The teacher | `RECORD experiment` | Lists every value, unrounded, with its time and any reason. |

A subscriber gets batches of `RESULT` and `CORRECTION` lines between replies, and each batch ends with the two `SUMMARY` lines. A value is marked `independent`, or `after=` the experiment whose results first gave the answer away. The class summary uses each trial's latest value, and the independent one its last independent value. The spread is the interquartile range. Numbers are rounded to the step.

Before it begins a batch on a connection, the broker answers the whole `PUBLISH` and `CORRECT` lines that have already reached it there and are next in turn, even ones that it refuses. So trials that are sent together don't make each other late. Blank lines don't matter, half a line holds nothing back, and every other request keeps its turn. A trial can still be late if it arrives a moment later, or if another of the group's laptops is sent results first, so `REQUIRE` is the sure way.

A value is one word, such as `2.4e-3`. So that a space in one can't commit another number, a correction is `ERR bad_reason` if the first word of its reason has any of the digits 0 to 9, or is just `x`, `X`, `×` or `*`. Anything else after the value, even a unit, is read as the reason.

The limits are 100 groups, 100 experiments, 50 trials for a group in an experiment, 9 corrections to a trial, 16 connections for a group, and 1,024 bytes in a line. A value is within ±1e9 and has up to 9 decimal places, so choose a unit to suit, such as `1e23/mol`.

NOTES.md has the rules that the spec doesn't give.

## What's proved
A *sighting* is the broker's record that a group has seen another group's result in an experiment. A value's *standing* is whether it's independent. "Where the proofs stop", below, applies to every rule here.

**Share before you see**
- An experiment is open to a signed-in group exactly when the group has the required number of trials there, or a sighting there. So it's never open to one that has committed nothing there. This holds for results and comparisons alike.
- A group can read an experiment that's open to it, but gets another group's result only once its sighting is recorded.
- Looking at an experiment records a sighting only if the group has the required trials, and there's another group's result to see. For a comparison, that other group needs the required trials too.
- Nothing that another group publishes, corrects or sees can open a closed experiment to your group, or give its subscription there anything to send. Nor can it change:
  - whether your group may sign in or subscribe, or the reply to its `EXPERIMENTS`;
  - the `OK`, `OK repeat` or refusal for its `PUBLISH` or `CORRECT`;
  - its `PROGRESS`, apart from `off` in an open experiment. The name in `after=` is only tested.
- A group that has a trial gets a figure for `off` exactly if the experiment is open to it, and either it has a sighting in that very experiment or no other group has a trial there. The teacher gets the figure for every group that has a trial.

**Independence**
- A value is independent exactly if, when it was committed, its group had no sighting in that experiment, or in one that a chain of the present links reaches. Nothing that a group does later changes that.
- The independent summary takes each trial's last independent value, and nothing from a trial that has none. The class summary takes each trial's latest value.
- Each value in a batch of results or in `RECORD` was really committed, and has its true standing. They're in the order they were committed, and none from the period covered is left out.

**Several trials**
- A new experiment needs one trial. `REQUIRE` is accepted exactly if its experiment exists, and changes just that experiment's number. It changes neither summary, nor which values are independent.
- `PROGRESS` covers every enrolled group in order of name for the teacher, and just its own for a group. It has the true numbers of trials, and says truly whether the experiment is open and whether the group's next value would be independent.
- A comparison covers all the trials of the groups that have the required number, and no others. It lists each of those groups once, in order of name, and counts each once in `OVERALL class`.
- A group's `median` is of its trials' latest values, and its `independent_median` is of their last independent ones. Each `OVERALL` line summarizes the groups' exact medians of that kind, leaving out a group that has none.

**Links**
- Two experiments reveal each other's answers exactly when a chain of the present links joins them. A new experiment has no links.
- `LINK a b` adds just that link, and none if `a` is `b`. `UNLINK a b` removes just that one, and `UNLINK a` just those that name `a`. Each is accepted exactly if its experiments exist and, for `UNLINK a b`, so does the link. `LINKS` has every link and no other.
- Making a new link and then removing it leaves every link as it was, and the same values independent.
- No change of links touches a value or a sighting, or opens or closes anyone's results.
- A change of links marks an experiment's results to be sent again exactly if it changes which experiments that one is joined to.
- Upgrading an earlier broker's data makes one link of each pair that it had as linked, and changes nothing else. It changes nothing at all in this broker's data.

**The record**
- A `PUBLISH` is accepted exactly if the token is current, the experiment exists, and it's the group's next trial or repeats a trial's original value.
- A `CORRECT` is accepted exactly if the token is current, the experiment and the trial exist, and it either repeats the trial's latest value, or is one of its first nine and differs from each earlier correction in value or reason.
- Sending a trial or a correction that's on record again changes nothing, whatever has happened since.
- An accepted `PUBLISH` or `CORRECT` gets a bare `OK` exactly if it added a value. That value is the one that was sent, and no other is added.
- Neither changes any trial but that one of the group's own, and a refusal or a repeat changes none.
- No request changes or removes a committed value or a sighting, or puts a new one before an earlier one. None removes an experiment, changes its step or unit, or gives a new sighting to a group that lacks the required trials. These are also checked before every save.

**Summaries**
- A median or a spread is worked out from the values as they were committed, and is the multiple of the step that's nearest to the exact one. A tie goes to the even step, and a spread is never negative.
- `off` is the group's exact median less the class's, both of the latest values, rounded to the nearest multiple of the experiment's step. A tie goes to the even step. A group with no trials has no figure.

**Who may do what**
- Nobody signs in without a token that passed its check, and a connection reads results and runs commands only as whoever signed in on it.
- Only the teacher's commands enroll groups, replace tokens, add experiments, set the required trials or change links, and a group can't run them.
- A group that isn't enrolled is never accepted. Enrolling one, or replacing its token, lets in just the tokens with that hash, and changes nothing for the others.
- The limit on a group's connections never refuses a new token's first connection, however many a thief holds open with the old one.

**Where the proofs stop**
- The proofs don't rule out a crash or a hang, and they trust the libraries that store the data and check the teacher's token. "Accepted" means that the broker doesn't refuse, and the save can still fail.
- They cover what each operation on the class's records does, and who may call it. The way from a request to its operation is only tested: parsing the line, picking the operation, and handing it the right names and numbers. So is the way back: writing the reply's text and sending it.
- A few choices along that way are only tested too: which period a batch or `RECORD` covers, that `COMPARE` asks for just the finished groups and everything else for all of them, and which step is used for numbers other than `off`.
- Independence is proved in terms of sightings. That a group gets a sighting only when it's about to be sent another's result, and so never from `PROGRESS`, is only tested.
- Each experiment opens by itself. A group that has opened one may learn a linked one's answer before committing there. Its later values there are marked `after=`.
- The proof that nothing leaks (src/promises.stet) takes one action by another group at a time. It covers the ways of reading the store that are listed there by hand, and says nothing about how long a reply takes.
- The rules on opening, standings, links and numbers of trials assume that the stored data is consistent: nothing is dated after the latest event, the `linked=` lists match the links, trials are numbered without gaps, and each sighting has a trial. That's proved of a new class and kept by every change, and upgrading makes an earlier broker's `linked=` lists match. It isn't checked when a data folder is opened.

## What's only tested
- That results, comparisons and a group's `off` are sent only once the sighting is on disk, and a write is confirmed only once it is.
- That each subscriber gets each line once, and again after a change of links, even in a batch of several pages, or when an experiment closes and opens again.
- That a batch gives way to the trials and corrections that are next in turn, and to nothing else. On the built program, with 4,950 trials and 297 other subscribers, a subscribed group's 50 trials were confirmed in about half a second (test/crowded_class.py).
- That `off` follows each confirmed trial and correction, and is the same after a restart.
- That an earlier broker's data folder is upgraded before anyone connects (test/families_only_class has its journal), and that the summaries and `after=` marks are as before once a new link is removed.
- That a data folder from before `REQUIRE` reads as it did, and needs one trial in each experiment (test/one_trial_class has its journal).
- That a correction is refused if its reason begins like the rest of a number, and that a reason from before that rule stays on record (test/split_number_class has its journal).
- Parsing, the text of each line, the order of `LINKS`, which experiment `after=` names, how tokens are made and hashed, the time limits, that a group gets exactly 16 connections, and that closing one makes room for another.
- That confirmed trials, corrections, sightings, required numbers and changes of links survive crashes, power failures and disk faults, and that clients can act at the same time. These run in a simulation.
- Whole random lessons, with second laptops, reconnections, restarts and new tokens. Every result, summary, comparison and `PROGRESS` line that anyone is sent, and the teacher's record, is compared with a plain model that goes only by what each group really received.
- That all that a group is sent before it commits is the same whatever the others do, and that nothing it's sent with too few trials, or in a linked experiment, depends on the values that it may not see.
- The fullest experiment, on the built program (test/full_class.py). Sending its 50,000 values to 100 groups at once took about 10 seconds and 70 MB, even with readers that stall. With all 4,950 links, `UNLINK` and `LINKS` each took about 10 ms, and so did a `COMPARE` of its 5,000 trials and the teacher's `PROGRESS`.

The broker can't know what's said across the bench, or whether a first value was really measured. A made-up one opens the results, but it stays on record and in the independent summary.
