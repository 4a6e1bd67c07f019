# Notes

## Open questions
SPEC.md leaves these open. Each says what the broker does for now.

- **When was a measurement made?** The broker can't see the bench, so it goes by when the value was committed. One that was written down early and sent late counts as late.
- **When has a group seen a result?** As soon as the broker is about to send it another group's result, whether or not anyone reads it. A group's own results reveal nothing.
- **Which experiments reveal each other's answers?** Those that the teacher links. A link works both ways and through chains, and it also applies to what was seen before it was made.
- **Does committing in one experiment open a linked one?** No, each needs its own measurement. But the one that's open still gives away the other's answer, and its `after=` marks show that other groups have seen results there. The alternative is to open linked experiments only once the group has committed in all of them.
- **Which value of a corrected trial is independent?** The last one committed before the group saw a revealing result. A later correction changes the class summary alone.
- **What is the spread?** The interquartile range, which suits a median. One wild value hardly moves it once there are six values, but with fewer it does: 241 beside four of 24.1 gives a spread of 108.4.
- **Whose instruments set the precision?** The teacher gives one step for each experiment, such as 0.05 mL. If the benches differ, give the coarsest.
- **Does a group with more trials weigh more?** Yes. Each trial counts once in a summary, so one group's three trials outvote two groups with one each. The alternative is one value for each group.
- **Can a made-up first value be struck out?** No. A group can publish 0, look, and correct it to the class's answer. The 0 then stays in the independent summary. The alternative is a command for the teacher to leave a trial out.

## Rules that must always hold
1. My group gets no result and no summary of an experiment until it has committed its own measurement there. Until then, nothing that it's sent depends on the values that others have published there.
2. The independent summary has every measurement that was made before its authors saw a revealing result, and no other. That includes results seen through a linked experiment.
3. Reconnecting, using a second laptop or restarting the broker never makes it forget what a group has seen.
4. Once my measurement is confirmed, it's never lost, counted twice or overwritten. A correction keeps the original on record.
5. The median and the spread are right, and show no more precision than the instruments have.
6. Nobody can publish as my group, or invent a group to peek with.

## Other rules that a user would notice
- Values are stored as they were given. A summary is worked out from those and rounded once, with a tie going to the even step, so it may differ by a step from one worked out from the rounded results.
- With an odd number of values, the middle one is in neither half for the quartiles. A median of no values, or a spread of fewer than two, is `none`.
- Only the teacher sees a correction's reason, since free text could give away another experiment's answer.
- A correction to the value that a trial already has is accepted, and records nothing. But an old correction that's sent again after a newer one counts as new.
- After a `LINK` or an `UNLINK`, an experiment's subscribers get every result again, with its present standing, exactly when its `linked=` list has changed. So does a client that subscribes again.
- In a data folder from a broker that didn't store single links, each pair that was linked counts as one link. Those are saved as the broker first starts, so that start needs room on the disk, and the earlier broker then refuses the folder.
- Subscriptions end with their connection. What a group has seen belongs to the group.
- A bad first line, a line that's too long, a replaced token or a failed save (`ERR down`) closes the connection. Any other mistake leaves it open. A client that's in the middle of a long batch when its token is replaced may first get up to 2,500 more results, but it no longer counts toward its group's 16 connections.
- A client has a minute to sign in, and may then be silent for as long as it likes, even in the middle of a line. One that stops reading is dropped once a write to it has been stuck for a minute.
- Commands may be in either case, but names are lower-case. Blank lines are ignored after signing in.
- Groups and experiments can't be renamed or removed, and an experiment's step and unit can't be changed.
