# Notes

## Rules that must always hold
1. My group gets no result, summary or comparison of an experiment while it's closed to us, which it always is until we've committed a measurement there, whatever the links are. Nothing that we're sent then depends on the values that others have published there.
2. The independent summary has every measurement that was made before its authors saw a revealing result, and no other, and only those enter `OVERALL independent`. A value is independent exactly if its group had by then seen no other group's result in that experiment, or in one that a chain of the teacher's present links reaches. No `REQUIRE` changes that, or a `SUMMARY`.
3. Whichever request shows a group another's result, the broker never forgets it, even after a reconnection, a change of laptop or of links, a restart or a crash.
4. A bare `OK` for a trial or a correction means that exactly one value was added to the record. That value is never lost, overwritten or counted twice: a correction or a change of links keeps it on record, and sending it again changes nothing, however much later that is.
5. A median, a spread or an `off` is the step nearest to the exact figure, and shows no more precision than the instruments have. It follows every confirmed trial and correction that it covers, and is the same after a restart.
6. Each listed group counts once in `OVERALL class`, however many trials it has.
7. Nobody can publish as my group, or invent a group to peek with.
8. Making a new link and then removing it leaves every link, standing and summary as if it had never been made.
9. A trial that's next in turn on my connection is never made late by a batch that hadn't begun there.

## Other rules that a user would notice
- A measurement counts as made when it's committed. One that was written down early and sent late counts as late.
- A group has seen a result as soon as the broker is about to send it another group's, whether or not anyone reads it. Its own results reveal nothing, and nor does a `COMPARE` reply that lists no other group.
- A subscription lasts as long as its connection, and is silent while its experiment is closed. On opening, it gets one batch of what it has missed, if anything.
- A subscriber gets every result again, with its present standing, if it subscribes again or the experiment's `linked=` list has changed, even if that changed back while the experiment was closed. If there are no results yet and that list has ever changed, the teacher gets two summaries with `n=0`.
- A batch begins when the broker starts to save its sighting, or if it needs none, to send it. Until then it gives way to any `PUBLISH` or `CORRECT` that's next in turn, even one that will be refused, so a client that never stops sending those gets no batch. Half a line holds nothing back, unless it's already too long, and every other request keeps its turn.
- A batch or a reply that's already on its way when a `REQUIRE` closes the experiment still arrives, and has only the group's own values. If an experiment opens and closes again before a subscriber's batch has begun, that group is sent nothing and has seen nothing.
- Corrections and repeats don't count toward the required trials. A group that has seen results, but now has too few, gets a comparison without itself.
- Batches, `RECORD` and `off` cover every group, finished or not. Values come in the order that they were committed, and `off` goes by each trial's latest.
- A link also applies to what was seen before it was made. A link between two experiments that a chain already joins is a link of its own, and outlasts that chain.
- Making a link again in either order, `LINK a a`, and `UNLINK a` when `a` has no links are all `OK`, and change nothing. An unknown experiment is `ERR no_experiment` in either form of `UNLINK`.
- An experiment's `after=` marks may show that other groups have seen results in a linked one.
- Each trial counts once in a `SUMMARY`, so one group's three trials outvote two groups with one each.
- With an odd number of values, the middle one is in neither half for the quartiles, and with under six, one wild value moves the spread. A median of no values, or a spread of fewer than two, is `none`.
- A summary is rounded once, from the values as they were given, so it may differ by a step from one that's worked out from the rounded results. Likewise, `OVERALL` and `off` use the exact medians. `off` has a sign only if it's still below zero once it's rounded.
- Only the teacher sees a correction's reason, since free text could give away another experiment's answer.
- A correction that gets `OK repeat` records nothing, not even its reason. So if that line is sent again after a newer correction, it counts as new.
- For `ERR superseded`, values are compared as numbers, and reasons word by word, where case matters. A trial's original has no reason, so any new reason will do for going back to it.
- A reason that an earlier broker took stays on record, even if its first word would now be refused. Sending that correction again is `ERR bad_reason`.
- In a data folder from a broker that didn't store single links, each pair that was linked counts as one link. Those are saved as the broker first starts, so that start needs room on the disk, and the earlier broker refuses a folder that has any.
- In a data folder from before `REQUIRE`, each experiment needs one trial. A broker from then refuses a folder in which one needs more.
- A bad first line, a line that's too long, a replaced token or a failed save (`ERR down`) closes the connection. Any other mistake leaves it open. A client that's in the middle of a long batch when its token is replaced may first get up to 2,500 more results, but it no longer counts toward its group's 16 connections.
- A client has a minute to sign in, and may then be silent for as long as it likes, even in the middle of a line. One that stops reading is dropped once a write to it has been stuck for a minute.
- Commands may be in either case, but names are lower-case. Blank lines are ignored after signing in.
- Groups and experiments can't be renamed or removed, and the teacher can't strike out a value. An experiment's step and unit can't be changed, and are the same for every bench, so the teacher gives the coarsest step.
