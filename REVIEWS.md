# Reviews

## 2027-01-08, at bbd3f0a
**No bug found.**

### What I tried, on the built broker
- **Rules that meet.** 200 random lessons of 250 steps, against a model written for this review, in exact fractions. They mixed trials, corrections, `REQUIRE`, links and about 1,000 kills, with ties, values of ±1e9 and steps from 1e-9 to 1e9. Every pushed line, `PROGRESS`, `COMPARE`, `LINKS` and `RECORD` agreed.
- **Callers at once.** 12 groups on three laptops each, racing the teacher's `REQUIRE`, with 40 kills while busy. No confirmed trial or sighting was lost, and no late value was independent.
- **Odd text and strangers.** 37 spellings of a number, odd units and reasons, lines at the limit, a line cut off by a disconnection, a minute's pause in mid-line, wrong and replaced tokens, and a group sending the teacher's commands.
- **The data folder.** A journal cut short, damaged or missing; a folder replaced while in use, reached through a link, or opened twice; writes that fail and then work again; and both earlier brokers' folders.
- **Size.** With 500,000 trials in 100 linked experiments, it used 115 MB and restarted in 0.3 s. A group that flooded 15 connections and read nothing held up another's `PROGRESS` for 0.05 s. The slowest case was 1,500 connections that each subscribed to all 100 experiments, where a `PUBLISH` took 0.2 s.

### For the owner to decide
None of these breaks a written rule, but each could hurt a class. I saw each one, and the likeliest come first.

1. **A typo can stay in the independent summary for good.** Bo has 24.1 and Cy 24.2. Ann subscribes and publishes 241.5, which opens the results, and at once corrects it to 24.15. The independent spread stays at 217.40 mL. Should the teacher be able to strike a value out?
2. **A finished group's `off` can vanish.** Bo publishes 24.1 and gets `off=0.00`. Once Cy publishes 25, Bo gets `off=none`, with nothing to say why, while the teacher sees `off=-0.45`. The ticket asked for the figure on a group's own line. This is the open question in NOTES.md.
3. **One group can outvote the class, and `off` then blames the others.** Three groups publish 24.1 once each, and Ann publishes 30 four times. Both summaries have a median of 30.00. Ann has `off=0.00`, and the others `off=-5.90`. Only `COMPARE` gives 24.10. Should there be a cap on trials, or one vote for each group?
4. **Trials that are sent together count as late.** Bo has published. Ann sends `SUBSCRIBE` and three `PUBLISH` lines in one write, before reading anything. Trials 2 and 3 are marked `after=`, and left out of the independent summary. `REQUIRE` avoids that, but only if it's sent beforehand.
5. **A mistyped step can't be mended.** After `EXPERIMENT oops 5 mL`, the same with 0.05 is `ERR exists`, even with no trials yet, and 24.1 gives a median of 25. The experiment can't be removed either.
6. **A correction that's sent again can undo a newer one.** One laptop corrects a trial to 24.00, and another to 24.10. The first sends its line again, as `ERR down` would tell it to, and gets `OK`. The value is back at 24.00, though all three are on record.
7. **A link doesn't close anything.** `p` and `q` are linked, and `q` needs three trials. Cy publishes a made-up 0 in `p`, and reads the others' results there, with no trial in `q`. Cy is rightly marked `after=p`, but knows `q`'s answer before committing there.
8. **A new token doesn't undo a thief's work.** With Di's token, a thief publishes trial 1, corrects it nine times and sends `COMPARE`. After `TOKEN di`, Di can neither publish nor correct that trial, and none of its later trials there can be independent.
9. **Guesses at the teacher's token aren't slowed.** One local client made 14,000 a second. That's harmless with a random token, but any 16 bytes are accepted as one.
10. **A journal that's cut short after a crash still opens.** After a kill, I cut its last 300 bytes. The broker started without two confirmed trials and a sighting, and logged only that it had removed 4 bytes. This takes outside damage, such as a bad copy. After a clean stop, the same cut is refused.

## 2027-01-08, second review, at 402c547
**No bug found.** I looked where the review above didn't, and its ten gaps are still open.

### What I tried, on the built broker
- **Subscribers that only listen.** 150 lessons in which six groups raced two teachers' `LINK`, `UNLINK` and `REQUIRE`, with names that begin alike (`a`, `a-`, `a-b`). Each of 46,000 batches had the right summaries for the lines sent so far, and every open subscription ended equal to `RECORD` without asking.
- **Connections.** Pushes and a new token in mid-line, a byte at a time, a half-closed connection, replies queued ahead of a line that's too long, 20 odd teacher's tokens, and IPv6. A slow reader got all 50,000 values in 138 s, and 16 stalled connections gave up a place after 61 s. With only 256 file descriptors, 400 strangers kept no group out.
- **A crowd, and a long day.** 1,600 connections signed in, published, compared, asked for `PROGRESS` and corrected at once. The slowest round was `COMPARE`, at 7 s. After that, 330,000 requests and 15,000 reset connections left memory and open files level.
- **Stops and disks.** SIGTERM, SIGINT and SIGHUP while 30 groups sent trials lost nothing that was confirmed or seen. With each sync taking 6 s, results waited for their sighting, and a trial sent meanwhile was marked `after=`. A data folder that held other files, and another class's folder, left the files alone and the classes apart.
- **Going back to an earlier broker.** I built three earlier brokers, and took 60 folders to one and back, after a stop or a kill. Each was read rightly or refused, and came back unchanged. A broker from before `REQUIRE` still refuses a folder once the number is back at 1.

### For the owner to decide
None of these breaks a written rule. I saw each one, and the likeliest come first.

1. **A space in a corrected number silently gives another value.** `CORRECT r 2 2.4 x 10^-3 misread` gets `OK`, and commits 2.4 with the reason `x 10^-3 misread`. `CORRECT r 1 1 250 misread` commits 1. `PUBLISH` refuses extra words, but `CORRECT` takes them as the reason, and a group that isn't getting results never sees what was stored. Should the `OK` repeat the value?
2. **Two real trials can count as one.** Two of Ann's laptops each send a trial 1, of 24.10 and 24.1. Both get `OK`, and the group has one trial, since the second looks like a repeat. Equal readings are common on a burette. Should a repeat's `OK` say that it is one?
3. **A mistyped `REQUIRE` can't be taken back.** `p` needs 10 trials, Ann and Bo have one each, and Ann is subscribed. The teacher sends `REQUIRE p 1`, and at once `REQUIRE p 12`. Ann has by then been sent Bo's result, so `p` stays open to Ann, and none of Ann's further trials is independent. Should lowering the number need confirming?
4. **A wrong data folder starts an empty class.** With a mistyped `--data`, the broker starts, lists no experiments, and tells a group `ERR bad_token`. The default folder is relative, so it also depends on where the broker is started. The old records are safe, and the log warns and suggests `DATA_THERE=1`, which README.md doesn't mention.
5. **A subscriber's pasted trials are slow in a very large class.** With 4,900 trials in the experiment, one subscribed group sent its 50 in one write. That took 5 s with 99 other subscribers, 19 s with 297, and 79 s with 1,485. With 30 groups on three laptops each and 20 trials, it took 0.7 s, so I don't count it as a bug.
