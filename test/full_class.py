#!/usr/bin/env python3
# Runs the built broker with the largest class and the fullest experiment that it allows, and then
# kills it.
import os
import time
from itertools import combinations

from broker import enroll, in_parallel, running_broker, sign_in_group, sign_in_teacher

GROUPS, EXPERIMENTS, TRIALS, CORRECTIONS = 100, 100, 50, 9
MEMORY = "400M"

# The longest names and unit, which make the longest lines.
GROUP_NAMES = [f"g{index:031}" for index in range(GROUPS)]
EXPERIMENT_NAMES = [f"e{index:031}" for index in range(EXPERIMENTS)]
FULL, LAST = EXPERIMENT_NAMES[0], EXPERIMENT_NAMES[-1]
UNIT = "g" * 32


def timed(what, work):
    began = time.monotonic()
    result = work()
    print(f"{what}: {time.monotonic() - began:.2f} s")
    return result


# Each of a group's trials ends at the group's number, so the values are 0 to 99, 50 times each.
def fill(index):
    for trial in range(1, TRIALS + 1):
        groups[index].run(f"PUBLISH {FULL} {trial} {index + CORRECTIONS}")
        for left in reversed(range(CORRECTIONS)):
            if (index, trial, left) != (0, TRIALS, 0):  # One correction is kept for later.
                groups[index].run(f"CORRECT {FULL} {trial} {index + left} {'x' * 200}")


def read_first_result(client):
    client.run(f"SUBSCRIBE {FULL}")
    assert client.read().startswith(f"RESULT {FULL}")


def read_other_results(client):
    lines = client.read_through(f"SUMMARY {FULL} independent")
    return 1 + len(lines), lines[-1]


# As on a slow network, every group's results are on their way before any group has read them.
def send_to_all():
    in_parallel(groups, read_first_result)
    return in_parallel(groups, read_other_results)


def compare(client):
    benches = [
        f"BENCH {FULL} {name} n=50 median={i}.0 independent_n=50 independent_median={i}.0 {UNIT}"
        for i, name in enumerate(GROUP_NAMES)
    ]
    overall = [
        f"OVERALL {FULL} {kind} groups=100 median=49.5 spread=50.0 {UNIT}"
        for kind in ["class", "independent"]
    ]
    assert client.reply_lines(f"COMPARE {FULL}") == benches + overall


# Every other group compares, so the rest get their first sight by subscribing.
def compare_half(teacher):
    timed("compare for half", lambda: in_parallel(groups[1::2], compare))
    standings = ["independent", f"after={FULL}"]
    assert timed("show progress", lambda: teacher.reply_lines(f"PROGRESS {FULL}")) == [
        f"PROGRESS {FULL} {name} trials=50/50 open {standings[i % 2]} off={i - 49.5} {UNIT}"
        for i, name in enumerate(GROUP_NAMES)
    ]

    # Only the groups that have seen a result are told how far off they are.
    def show_own(i):
        off = i - 49.5 if i % 2 else "none"
        assert groups[i].reply_lines(f"PROGRESS {FULL}") == [
            f"PROGRESS {FULL} {GROUP_NAMES[i]} trials=50/50 open {standings[i % 2]} off={off} {UNIT}"
        ]

    timed("show each group its own", lambda: in_parallel(range(GROUPS), show_own))


def expect_families(teacher, *families):
    expected = []
    for family in families:
        for name in family:
            others = ",".join(other for other in family if other != name)
            expected.append(f"EXPERIMENT {name} 0.1 {UNIT}" + (others and f" linked={others}"))
    assert teacher.reply_lines("EXPERIMENTS") == expected


# Starts with every experiment linked to the first, and goes through the longest chain to the most
# links that there can be.
def relink(teacher):
    names = EXPERIMENT_NAMES
    timed("unlink the hub", lambda: teacher.run(f"UNLINK {FULL}"))
    expect_families(teacher, *([name] for name in names))

    for first, second in zip(names, names[1:]):
        teacher.run(f"LINK {first} {second}")
    expect_families(teacher, names)
    timed("cut the chain", lambda: teacher.run(f"UNLINK {names[49]} {names[50]}"))
    expect_families(teacher, names[:50], names[50:])

    links = [f"LINK {first} {second}" for first, second in combinations(names, 2)]
    timed("link every pair", lambda: [teacher.run(link) for link in links])
    assert len(links) == 4950
    assert timed("list them", lambda: teacher.reply_lines("LINKS")) == links

    timed("remove one", lambda: teacher.run(f"UNLINK {FULL} {LAST}"))
    expect_families(teacher, names)
    timed("remove an experiment's", lambda: teacher.run(f"UNLINK {LAST}"))
    expect_families(teacher, names[:-1], [LAST])
    assert teacher.reply_lines("LINKS") == [link for link in links if LAST not in link]


ENTRIES = GROUPS * TRIALS * (1 + CORRECTIONS)
SUMMARY = f"SUMMARY {FULL} independent n=5000 median=49.5 spread=50.0 {UNIT}"

with running_broker(STET_MEMORY=MEMORY):
    teacher = sign_in_teacher()
    for name in EXPERIMENT_NAMES:
        teacher.run(f"EXPERIMENT {name} 0.1 {UNIT}")
        teacher.run(f"LINK {FULL} {name}")
    tokens = [enroll(teacher, name) for name in GROUP_NAMES]
    assert teacher.ask("EXPERIMENT extra 1 g").startswith("ERR full")
    assert teacher.ask("GROUP extra").startswith("ERR full")
    groups = [sign_in_group(name, token) for name, token in zip(GROUP_NAMES, tokens)]

    teacher.run(f"REQUIRE {FULL} {TRIALS}")
    timed("commit every value", lambda: in_parallel(range(GROUPS), fill))
    compare_half(teacher)
    heard = timed("send them to all", send_to_all)
    assert set(heard) == {(ENTRIES + 1, SUMMARY)}, set(heard)
    timed("compare for all", lambda: in_parallel(groups, compare))

    groups[0].run(f"CORRECT {FULL} {TRIALS} 1000 nudge")
    heard = timed("push one more", lambda: in_parallel(groups, lambda group: group.read()))
    nudge = f"CORRECTION {FULL} {GROUP_NAMES[0]} {TRIALS} 1000.0 {UNIT} after={FULL} original=9.0"
    assert set(heard) == {nudge}, set(heard)

killed_at = time.monotonic()
with running_broker(STET_MEMORY=MEMORY) as broker:
    print(f"restart: {time.monotonic() - killed_at:.2f} s")
    teacher = sign_in_teacher()
    assert teacher.ask(f"RECORD {FULL}").startswith("ENTRY")
    assert len(timed("send the record", lambda: teacher.read_through("OK"))) == ENTRIES
    read_first_result(teacher)
    assert read_other_results(teacher) == (ENTRIES + 2, SUMMARY)

    # The sighting survived, and it reaches the far end of the links.
    group = sign_in_group(GROUP_NAMES[7], tokens[7])
    group.run(f"SUBSCRIBE {LAST}")
    group.run(f"PUBLISH {LAST} 1 7")
    assert group.read() == f"RESULT {LAST} {GROUP_NAMES[7]} 1 7.0 {UNIT} after={FULL}"
    group.read_through(f"SUMMARY {LAST} independent")

    # It no longer does once they're removed.
    group.run(f"UNSUBSCRIBE {LAST}")
    teacher.run(f"UNSUBSCRIBE {FULL}")
    teacher.run(f"REQUIRE {FULL} 1")
    relink(teacher)
    group.run(f"SUBSCRIBE {LAST}")
    assert group.read() == f"RESULT {LAST} {GROUP_NAMES[7]} 1 7.0 {UNIT} independent"

    # Nobody else on this machine can read the results from the disk.
    assert os.stat("data").st_mode & 0o077 == 0

    broker.terminate()
    assert broker.wait(timeout=20) == 0
