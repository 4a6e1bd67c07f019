# Notes

## Open questions
None.

## Rules that must always hold
1. My group gets no result, summary or comparison of an experiment while it's closed to us, which it always is until we've committed a measurement there. Nothing that we're sent then depends on the values that others have published there.
2. The independent summary has every measurement that was made before its authors saw a revealing result, and no other. A value is independent exactly if its group had by then seen no other group's result in that experiment, or in one that a chain of the teacher's present links reaches.
3. Whichever request shows a group another's result, the broker never forgets it, even after a reconnection, a change of laptop, a restart or a crash.
4. Once my measurement is confirmed, it's never lost, counted twice or overwritten. A correction keeps the original on record.
5. The median and the spread are right, and show no more precision than the instruments have.
6. Nobody can publish as my group, or invent a group to peek with.
7. Making a new link and then removing it leaves every link, standing and summary as if it had never been made.
8. No change of links loses a value, forgets what a group has seen, or opens results to a group that hasn't committed.
9. No `REQUIRE` changes a committed value's standing, or a `SUMMARY`.
10. Each listed group counts once in `OVERALL class`, however many trials it has. Only independent values enter `OVERALL independent`.
11. `off` follows every confirmed trial and correction, and is the same after a restart.
12. `off` is the step nearest to the exact difference, and shows no more precision than the instruments have.
13. A trial that's next in turn on my connection is never made late by a batch that hadn't begun there.
14. Sending a recorded trial or correction again never changes the record, however much later it's sent.
15. A bare `OK` for a trial or a correction means that exactly one value was added to the record.

## Other rules that a user would notice
- A measurement counts as made when it's committed. One that was written down early and sent late counts as late.
- An experiment is open to a group exactly when the group has at least the required number of trials there, or has seen another group's result in that very experiment. Corrections and repeats aren't further trials.
- The required number starts at 1, in an earlier broker's data folder too. The teacher may change it at any time, so lowering it can open an experiment at once, and raising it can close one.
- A subscription stays, but is silent, while its experiment is closed. On opening, it gets one batch of what it has missed, or of every result if `linked=` changed meanwhile, even if it changed back. If it has missed nothing, it gets nothing. `REQUIRE` sends nobody anything else.
- A batch begins when the broker starts to save its sighting, or if it needs none, to send it. Until then it gives way to any `PUBLISH` or `CORRECT` that's next in turn, so a client that never stops sending those gets no batch. One that's already too long counts, even without its end.
- A batch or a reply that's already on its way when a `REQUIRE` closes the experiment still arrives, and has only the group's own values. If an experiment opens and closes again before the broker has begun a subscriber's batch, that group is sent nothing and has seen nothing.
- A group has seen a result as soon as the broker is about to send it another group's, or a `COMPARE` reply that lists another group, whether or not anyone reads it. A group's own results reveal nothing, and nor does `PROGRESS` or a `COMPARE` reply that lists no other group.
- `off` in `PROGRESS` is the median of a group's latest values less that of the class summary, whether or not the group has finished. Both medians are exact, and the difference is rounded once, with a tie going to the even step. It has a sign only if it's still below zero then. It's `none` for a group with no trials.
- The teacher gets every group's `off`. A group gets its own only if the experiment is open to it, and either it has seen another group's result in that very experiment or no other group has a trial there. Otherwise its line has `off=none`, even if it has seen results in a linked experiment. Counting its trials never costs a group its independence.
- `COMPARE` lists just the groups that have the required trials, and the others affect neither `OVERALL` line. So a group that has seen results, but now has too few trials, gets a comparison without itself. Results, summaries and `RECORD` cover every group.
- Two experiments reveal each other's answers exactly when a chain of links joins them, each of which the teacher made and hasn't removed. A link also applies to what was seen before it was made.
- `LINK a b` and `LINK b a` are the same link. Making it again is `OK` and changes nothing, and so is `LINK a a`. A link between two that a chain already joins is a link of its own, and outlasts that chain.
- `UNLINK a` is `OK` even if `a` has no links. An unknown experiment is `ERR no_experiment` in either form of `UNLINK`.
- Trials and sightings open only their own experiment, even if it's linked. Its results may give away a linked one's answer, and its `after=` marks may show that other groups have seen results there.
- A corrected trial's independent value is the last one committed before the group saw a revealing result. A later correction changes the class summary alone.
- Each trial counts once in a summary, so one group's three trials outvote two groups with one each. In `OVERALL`, each group's median counts once.
- A made-up or mistyped first value stays in the independent summary, unless the group corrects it before seeing a revealing result. The teacher can't strike it out.
- The spread is the interquartile range, however few the values. With under six, one wild value moves it.
- An experiment has one step for every bench. If their instruments differ, the teacher gives the coarsest.
- Values are stored as they were given. A summary is worked out from those and rounded once, with a tie going to the even step, so it may differ by a step from one worked out from the rounded results. So is each number in a comparison: `OVERALL` uses the groups' exact medians, and not those that `BENCH` shows.
- With an odd number of values, the middle one is in neither half for the quartiles. A median of no values, or a spread of fewer than two, is `none`.
- Only the teacher sees a correction's reason, since free text could give away another experiment's answer.
- A reason that an earlier broker took stays on record, even if its first word would now be refused. Sending that correction again is `ERR bad_reason`.
- A correction to the value that a trial already has gets `OK repeat`, and records nothing, not even its reason. So if that line is sent again after a newer correction, it counts as new.
- For `ERR superseded`, values are compared as numbers, and reasons word by word, where case matters. A trial's original has no reason, so any new reason will do for going back to it.
- After a `LINK` or an `UNLINK`, an experiment's subscribers get every result again, with its present standing, exactly when its `linked=` list has changed. So does a client that subscribes again. If the experiment has no results yet and that list has ever changed, the teacher gets two summaries with `n=0`.
- In a data folder from a broker that didn't store single links, each pair that was linked counts as one link. Those are saved as the broker first starts, so that start needs room on the disk, and the earlier broker refuses a folder that has any.
- A broker from before `REQUIRE` refuses a folder in which an experiment needs more than one trial.
- Subscriptions end with their connection. What a group has seen belongs to the group.
- A bad first line, a line that's too long, a replaced token or a failed save (`ERR down`) closes the connection. Any other mistake leaves it open. A client that's in the middle of a long batch when its token is replaced may first get up to 2,500 more results, but it no longer counts toward its group's 16 connections.
- A client has a minute to sign in, and may then be silent for as long as it likes, even in the middle of a line. One that stops reading is dropped once a write to it has been stuck for a minute.
- Commands may be in either case, but names are lower-case. Blank lines are ignored after signing in.
- Groups and experiments can't be renamed or removed, and an experiment's step and unit can't be changed.
