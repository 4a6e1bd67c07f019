#!/usr/bin/env python3
# Checks three things about a batch's turn, while the rest of the largest class is subscribed:
# - trials that are sent in one write are confirmed quickly, and are all independent;
# - a trial that arrives while a batch is waiting behind other subscribers goes before it;
# - a client that has finished sending still gets its batch.
import socket
import time

from broker import enroll, in_parallel, running_broker, sign_in_group, sign_in_teacher

OTHER_GROUPS, LAPTOPS, TRIALS = 99, 3, 50
PUBLISH_ALL = [f"PUBLISH titre {trial} 24.10" for trial in range(1, TRIALS + 1)]


def sign_in_laptops(teacher, group, count):
    token = enroll(teacher, group)
    return [sign_in_group(group, token) for _ in range(count)]


def summary_of(count):
    return f"SUMMARY titre independent n={count} median=24.10 spread=0.00 mL"


def subscribe(client):
    client.run("SUBSCRIBE titre")
    assert client.read_through("SUMMARY titre independent")[-1] == summary_of(OTHER_GROUPS * TRIALS)


def check_trials_sent_together(ann, subscribers):
    ann.run("SUBSCRIBE titre")
    began = time.monotonic()
    ann.run(*PUBLISH_ALL)
    took = time.monotonic() - began
    print(f"confirm {TRIALS} trials: {took:.2f} s")
    assert took < 10, took

    # All of them are independent, and everyone gets to hear of them.
    everything = summary_of((OTHER_GROUPS + 1) * TRIALS)
    assert ann.read_through("SUMMARY titre independent")[-1] == everything
    in_parallel(subscribers, lambda client: client.read_through(everything))


# A batch hasn't begun while it's waiting its turn. The link sends everyone every result again, so
# Ann's second trial arrives a second or more before the batch that the first one opens.
def check_trial_overtakes_waiting_batch(teacher, ann, other):
    teacher.run("EXPERIMENT conc 1 mM", "EXPERIMENT spare 1 g")
    other.run("PUBLISH conc 1 5")
    ann.run("UNSUBSCRIBE titre", "SUBSCRIBE conc")
    teacher.run("LINK titre spare")
    ann.run("PUBLISH conc 1 5")
    time.sleep(0.05)
    ann.run("PUBLISH conc 2 5")
    summary = ann.read_through("SUMMARY conc independent")[-1]
    assert summary == "SUMMARY conc independent n=3 median=5 spread=0 mM", summary


def check_batch_follows_end_of_input(ann):
    ann.socket.sendall(b"PUBLISH conc 3 5\n\nPUBLISH conc 4")
    ann.socket.shutdown(socket.SHUT_WR)
    assert ann.read_through("RESULT")[-1] == "RESULT conc ann 3 5 mM after=conc"


with running_broker():
    teacher = sign_in_teacher()
    teacher.run("EXPERIMENT titre 0.05 mL")
    others = [sign_in_laptops(teacher, f"bench-{index}", LAPTOPS) for index in range(OTHER_GROUPS)]
    in_parallel(others, lambda laptops: laptops[0].run(*PUBLISH_ALL))
    subscribers = [laptop for laptops in others for laptop in laptops]
    in_parallel(subscribers, subscribe)
    [ann] = sign_in_laptops(teacher, "ann", 1)

    check_trials_sent_together(ann, subscribers)
    check_trial_overtakes_waiting_batch(teacher, ann, subscribers[0])
    check_batch_follows_end_of_input(ann)
