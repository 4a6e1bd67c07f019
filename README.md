# Share Before You See

Students tend to nudge their measurements toward whatever the next bench got. This TCP broker for a chemistry class shows a lab group an experiment's results only once the group has committed its own measurement, or as many trials as the teacher requires. The group then gets everyone's results as they come, with the class's median and spread.

When the broker first shows a group another's result in an experiment, it keeps a record of that, which is called a *sighting*. Each value then has a *standing*: it's independent if its group committed it before any sighting that gives the answer away, and otherwise it's late. So the broker can also give an independent summary, which nudging can't move.

## Running a lesson
This example uses four terminals, each in the project's folder, and needs `openssl` and `nc`. Everyone signs in with a token, and the tokens get from one terminal to the next as files in tokens/.

In the first terminal, make the teacher's token and start the broker:

    stet build
    mkdir -p -m 700 tokens
    openssl rand -hex 16 > tokens/teacher
    TEACHER_TOKEN=$(cat tokens/teacher) tmp/main --listen 127.0.0.1:7000 --data data

In the second, the teacher enrolls two groups, saves the token that the broker gives each one, and then signs in:

    for group in ann bo; do
      printf 'TEACHER %s\nGROUP %s\n' "$(cat tokens/teacher)" $group |
        nc -w 1 127.0.0.1 7000 | sed -n 's/^OK //p' > tokens/$group
    done
    (echo "TEACHER $(cat tokens/teacher)"; cat) | nc 127.0.0.1 7000

The broker answers `OK`, and the teacher adds an experiment whose burettes read to 0.05 mL. Type what follows each `>`.

    > EXPERIMENT titre 0.05 mL
    OK

In the third terminal, Bo's group signs in with its token, and publishes its first trial:

    (echo "HELLO bo $(cat tokens/bo)"; cat) | nc 127.0.0.1 7000
    OK
    > PUBLISH titre 1 24.10
    OK

In the fourth, Ann's group subscribes, but hears nothing until it has published too. It then gets a *batch*, which is the values that it hasn't been sent yet, followed by the two summaries. Its correction comes after a sighting, so it's marked `after=`, and moves only the class summary.

    (echo "HELLO ann $(cat tokens/ann)"; cat) | nc 127.0.0.1 7000
    OK
    > SUBSCRIBE titre
    OK
    > PUBLISH titre 1 24.90
    OK
    RESULT titre bo 1 24.10 mL independent
    RESULT titre ann 1 24.90 mL independent
    SUMMARY titre class n=2 median=24.50 spread=0.80 mL
    SUMMARY titre independent n=2 median=24.50 spread=0.80 mL
    > CORRECT titre 1 24.20 misread the burette
    OK
    CORRECTION titre ann 1 24.20 mL after=titre original=24.90
    SUMMARY titre class n=2 median=24.15 spread=0.10 mL
    SUMMARY titre independent n=2 median=24.50 spread=0.80 mL

Back in the second terminal, the teacher sees how far each group has got, and compares the groups:

    > PROGRESS titre
    PROGRESS titre ann trials=1/1 open after=titre off=0.05 mL
    PROGRESS titre bo trials=1/1 open independent off=-0.05 mL
    OK
    > COMPARE titre
    BENCH titre ann n=1 median=24.20 independent_n=1 independent_median=24.90 mL
    BENCH titre bo n=1 median=24.10 independent_n=1 independent_median=24.10 mL
    OVERALL titre class groups=2 median=24.15 spread=0.10 mL
    OVERALL titre independent groups=2 median=24.50 spread=0.80 mL
    OK

Ctrl-C stops the broker, and the class's records stay in the folder data/.

### In a real class
Run one broker for each class, and have it listen on `0.0.0.0:7000` so that the benches can reach it. Hand each group its own token privately, such as on a slip of paper, and it types `HELLO`, its name and that token as its first line. If you want three independent trials from each group, send `REQUIRE titre 3` before they begin. You can change the number at any time.

- **A mistyped `--data` starts an empty class,** unless `DATA_THERE=1` is set. So set that for every start after the first, and the broker will refuse a folder that isn't there.
- **A new token doesn't undo what a thief did with the old one.** `TOKEN` shuts the thief out, but the thief's trials, corrections and sightings still count as the group's.
- Nothing is encrypted, so use a network on which students can't read each other's traffic.
- The teacher's token is one printable word of 16 to 1,016 bytes. Make it at random, since nothing slows down guesses from a private network.
- The broker can't know what's said across the bench, or whether a value was really measured. A made-up one opens the results, but it stays on record and in the independent summary.

## Requests
A request is one line of UTF-8. Its reply ends with a line that starts with `OK`, or is `ERR word explanation` (src/rejection.stet lists the usual words). A write is on disk before its `OK`. A `PUBLISH` or `CORRECT` gets just `OK` if it added a value to the record, and `OK repeat explanation` if it added none.

| Who | Request | What it does |
|-|-|-|
| Anyone | `TEACHER token`, `HELLO group token` | Signs in. This has to be the first line. |
| Both | `EXPERIMENTS` | Lists each experiment's step and unit, its `trials=n` if that's above 1, and all that a chain of links reaches from it. |
| Both | `SUBSCRIBE experiment`, `UNSUBSCRIBE experiment` | Starts or stops its results on this connection. The teacher needn't publish first. |
| Both | `PROGRESS experiment` | Gives a group's trials and the number required, whether the experiment is `open` or `closed` to it, the standing that its next value would get, and `off`, its median less the class's. The teacher gets a line for every group, and a group just its own. `off` is `none` for a group with no trials. A group's own line also has `none` while the experiment is closed to it, or has others' results and it has seen none of them. |
| Both | `COMPARE experiment` | Lists the medians of each group that has the required trials, and then the median and spread of those. It's `ERR not_open` while the experiment is closed to the group that asks. A reply that lists another group counts as seeing its result. |
| A group | `PUBLISH experiment trial value` | Commits trial 1, 2, 3 and so on. It's safe to send twice: the same trial with the same value is `OK repeat`, and counts once. |
| A group | `CORRECT experiment trial value reason…` | Gives a trial a new value, and keeps the earlier ones. The value that it already has is `OK repeat`. It's `ERR superseded` if that value and reason are on the trial's record and its latest value is another, so going back on purpose takes a new reason. |
| The teacher | `EXPERIMENT name step unit` | Adds an experiment, whose instruments read to `step`. |
| The teacher | `REQUIRE experiment n` | Sets how many trials a group needs before the experiment opens to it, from 1 to 50. It starts at 1. |
| The teacher | `LINK a b` | Says that two experiments reveal each other's answers. So do any two that a chain of links joins. |
| The teacher | `UNLINK a b` | Removes that one link, named in either order. It's `ERR no_link` if there's none, even if a chain joins the two. |
| The teacher | `UNLINK a` | Removes every link that names `a`, so any chain through it breaks. |
| The teacher | `LINKS` | Lists each link as `LINK a b`, with the names and the lines in the order that `EXPERIMENTS` uses. |
| The teacher | `GROUP name`, `TOKEN name` | Enrolls a group, or replaces its token. The reply has the token. |
| The teacher | `RECORD experiment` | Lists every value, unrounded, with its time and any reason. |

The limits are 100 groups, 100 experiments, 50 trials for a group in an experiment, 9 corrections to a trial, 16 connections for a group, and 1,024 bytes in a line. A value is within ±1e9 and has up to 9 decimal places, so choose a unit to suit, such as `1e23/mol`.

A value is one word, such as `2.4e-3`, and whatever follows it in a correction is the reason. So that a stray space can't commit another number, a reason is `ERR bad_reason` if its first word has any of the digits 0 to 9, or is just `x`, `X`, `×` or `*`.

A late value is marked `after=` the experiment that first gave the answer away. The class summary uses each trial's latest value, and the independent summary its latest independent one. The spread is the interquartile range. Numbers are rounded to the step, and a tie goes to the even step.

Batches arrive between replies. A batch waits for any whole `PUBLISH` and `CORRECT` lines that are next in turn on its connection, so trials that are sent together don't make each other late. A trial can still be late if it arrives a moment afterward, or if another of the group's laptops gets results first, so `REQUIRE` is the sure way.

NOTES.md has the finer rules, and AGENTS.md is a guide to the code.

## What's proved
These rules are proved of the operations on the class's records, within the bounds under "Where the proofs stop".

- **A group shares before it sees.** An experiment is open to a group exactly when it has the required trials there, or a sighting there. The group gets another's result, or an `off` that depends on one, only once its sighting is recorded. Nothing that another group does can open a closed experiment to it, or change whether its trials and corrections are accepted.
- **Nudging doesn't work.** A value is independent exactly if, when it was committed, its group had no sighting in that experiment or in one that a chain of the present links reaches. Nothing that a group does later changes that, and nor does `REQUIRE`. The independent summary takes each trial's latest independent value, and no other.
- **The record only grows.** No request changes or removes a committed value or a sighting. A trial or a correction gets a bare `OK` exactly if it added its value, and sending a recorded one again changes nothing.
- **The figures are right.** Each median, spread and `off` is the step nearest to the exact figure. A comparison has just the groups with the required trials, and counts each once in `OVERALL class`.
- **A link can be taken back.** Making a new link and then removing it leaves the same links, and the same values independent. No change of links touches a value or a sighting, or opens or closes anyone's results.
- **Everyone acts only as themselves.** Nobody signs in without a token that passed its check, and a connection acts only as whoever signed in on it. Only the teacher can enroll groups, replace tokens, add experiments, require trials or change links.

`stet prove --list-claims` prints every claim in full.

## What's only tested
Most tests run the whole broker on a simulated network and disk, and the scripts in test/ run the built program with the largest class. They check that:

- a write is confirmed, and a result is shown, only once that write or sighting is on disk;
- what was confirmed survives crashes, power failures and disk faults, and clients can act at the same time;
- a group gets a sighting only when it's about to be sent another's result, and so never from `PROGRESS`;
- each subscriber gets each line once, and again after a change of links, and a batch waits only for the trials and corrections that are next in turn;
- every line in a random lesson agrees with a plain model, including the experiment that `after=` names;
- all that a group is sent before it commits is the same, whatever the others do;
- tokens, the limits on connections and the time limits work as described, and the data folders of earlier brokers still open.

## Where the proofs stop
- The way from a line to its operation and back is only tested. That includes parsing, choosing which groups and values a reply or a batch covers, choosing the step for numbers other than `off`, and writing and sending the text.
- The proofs don't rule out a crash, a hang or a failed save, and they trust the libraries that store the data and check the teacher's token.
- They assume that the stored data is consistent. That's proved of a new class and kept by every change, but it isn't checked when a data folder is opened.
- The proof that nothing leaks (src/promises.stet) takes one action by another group at a time. It covers the ways of reading the store that are listed there by hand, and says nothing about how long a reply takes.
- Each experiment opens by itself, so a group that has opened one may learn a linked one's answer before committing there. Its later values there are marked `after=`.
