# Share Before You See

A TCP broker for a chemistry class. A lab group that subscribes to an experiment hears nothing until it publishes its own measurement. It then gets everyone's results as they come, with the median and the spread. The broker remembers who has seen what, so it can also give an *independent* summary, of just the measurements that were made before their authors saw a revealing result.

## Running it

    stet build
    export TEACHER_TOKEN=$(openssl rand -hex 16); echo $TEACHER_TOKEN
    tmp/main --listen 127.0.0.1:7000 --data data

One broker serves one class, and keeps its records in the data folder. Listen on `0.0.0.0:7000` to let the benches in. Nothing is encrypted, so use a network on which students can't read each other's traffic.

Connect with any line client, such as `nc 127.0.0.1 7000`. Below, `>` marks what's typed. The teacher sets up an experiment whose burettes read to 0.05 mL, and hands each group its token:

    > TEACHER <teacher's token>
    OK
    > EXPERIMENT titre 0.05 mL
    OK
    > GROUP ann
    OK <ann's token>
    > GROUP bo
    OK <bo's token>

Bo's group publishes:

    > HELLO bo <bo's token>
    OK
    > PUBLISH titre 1 24.10
    OK

Ann's group sees that only after publishing its own. Nudging its value afterward doesn't move the independent summary:

    > HELLO ann <ann's token>
    OK
    > SUBSCRIBE titre
    OK
    > PUBLISH titre 1 24.90
    OK
    RESULT titre bo 1 24.10 mL independent
    RESULT titre ann 1 24.90 mL independent
    SUMMARY titre class n=2 median=24.50 spread=0.80 mL
    SUMMARY titre independent n=2 median=24.50 spread=0.80 mL
    > CORRECT titre 1 24.20 misread the burette
    OK
    CORRECTION titre ann 1 24.20 mL after=titre original=24.90
    SUMMARY titre class n=2 median=24.15 spread=0.10 mL
    SUMMARY titre independent n=2 median=24.50 spread=0.80 mL

To keep several trials independent, publish them all before subscribing.

## The protocol
A request is one line of UTF-8. Its reply ends with a line that starts with `OK`, or is `ERR word explanation` (src/rejection.stet lists the usual words). A write is on disk before its `OK`.

| Who | Request | What it does |
|-|-|-|
| Anyone | `TEACHER token`, `HELLO group token` | Signs in. This has to be the first line. |
| Both | `EXPERIMENTS` | Lists each experiment's step, unit and links. |
| Both | `SUBSCRIBE experiment`, `UNSUBSCRIBE experiment` | Starts or stops its results on this connection. The teacher needn't publish first. |
| A group | `PUBLISH experiment trial value` | Commits trial 1, 2, 3 and so on. It's safe to send twice. |
| A group | `CORRECT experiment trial value reason…` | Gives a trial a new value, and keeps the earlier ones. |
| The teacher | `EXPERIMENT name step unit` | Adds an experiment, whose instruments read to `step`. |
| The teacher | `LINK a b` | Says that two experiments reveal each other's answers, and so do all that they're linked to. |
| The teacher | `UNLINK a` | Removes all of one experiment's links. |
| The teacher | `GROUP name`, `TOKEN name` | Enrolls a group, or replaces its token. The reply has the token. |
| The teacher | `RECORD experiment` | Lists every value, unrounded, with its time and any reason. |

A subscriber gets batches of `RESULT` and `CORRECTION` lines between replies, and each batch ends with the two `SUMMARY` lines. A value is marked `independent`, or `after=` the experiment whose results first gave the answer away. The class summary uses each trial's latest value, and the independent one its last independent value. The spread is the interquartile range. Numbers are rounded to the step.

The limits are 100 groups, 100 experiments, 50 trials for a group in an experiment, 9 corrections to a trial, 16 connections for a group, and 1,024 bytes in a line. A value is within ±1e9 and has up to 9 decimal places, so choose a unit to suit, such as `1e23/mol`.

NOTES.md has the choices that were made where the spec is silent.

## What's proved
These take the store's word for how its tables behave.
- An experiment's results are closed to a signed-in group exactly until it has committed its first trial there.
- The results that are opened to a group include another group's only once that sighting is on record. A sighting is recorded only for a group that has committed, when there's another group's result to see.
- The independent summary takes one value from each trial that was committed before its group's first recorded sighting in that experiment or a linked one, and none from any other. That value is the trial's last from before the sighting.
- `LINK` joins the two experiments and all that they were linked to, and nothing else.
- No request changes or removes a committed value or a sighting, or puts a new one before an earlier one. This is also checked before every save.
- A median or a spread is the multiple of the step that's nearest to the exact one, and a spread is never negative.

## What's only tested
- That each connection asks for results as the right caller, and sends them only once the sighting is on disk.
- Signing in, who may run what, `UNLINK`, which way a tie is rounded, which values go in the class summary, parsing, and the text of each line.
- That confirmed trials and sightings survive crashes, power failures and disk faults, and that clients can act at the same time. These run in a simulation.
- Whole random lessons, against a plain model that goes only by what each group was really sent.
- The fullest experiment, on the built program (test/full_class.py). Sending its 50,000 values to 100 groups took about 5 seconds and 65 MB.

The broker can't know what's said across the bench, or whether a first value was really measured. A made-up one opens the results, but it stays on record and in the independent summary.
