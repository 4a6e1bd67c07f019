#!/usr/bin/env python3
# Has one group send all its trials in one write, while the rest of the largest class is subscribed.
# The test runner sets PROGRAM and PORT.
import os
import socket
import subprocess
import time
from concurrent.futures import ThreadPoolExecutor

OTHER_GROUPS, LAPTOPS, TRIALS = 99, 3, 50
PORT = int(os.environ["PORT"])
TEACHER_TOKEN = os.urandom(16).hex()
PUBLISH_ALL = [f"PUBLISH titre {trial} 24.10" for trial in range(1, TRIALS + 1)]


class Client:
    def __init__(self, sign_in):
        self.socket = socket.create_connection(("127.0.0.1", PORT), timeout=120)
        self.input = self.socket.makefile()
        self.run(sign_in)

    def read(self):
        line = self.input.readline()
        assert line, "the broker closed the connection"
        return line.rstrip("\n")

    # Sends the requests in one write, and returns their replies. Any batches are passed over.
    def run(self, *requests):
        self.socket.sendall("".join(f"{line}\n" for line in requests).encode())
        replies = []
        while len(replies) < len(requests):
            line = self.read()
            assert not line.startswith("ERR"), line
            if line.startswith("OK"):
                replies.append(line)
        return replies

    def read_through(self, prefix):
        while not (line := self.read()).startswith(prefix):
            pass
        return line


def sign_in(group, laptops):
    token = teacher.run(f"GROUP {group}")[0].removeprefix("OK ")
    return [Client(f"HELLO {group} {token}") for _ in range(laptops)]


def for_each(clients, work):
    with ThreadPoolExecutor(len(clients)) as pool:
        return list(pool.map(work, clients))


def summary_of(count):
    return f"SUMMARY titre independent n={count} median=24.10 spread=0.00 mL"


def subscribe(client):
    client.run("SUBSCRIBE titre")
    assert client.read_through("SUMMARY titre independent") == summary_of(OTHER_GROUPS * TRIALS)


broker = subprocess.Popen(
    [os.environ["PROGRAM"], "--listen", f"127.0.0.1:{PORT}"],
    env={**os.environ, "TEACHER_TOKEN": TEACHER_TOKEN},
    stdout=subprocess.PIPE,
)
try:
    assert broker.stdout.readline().startswith(b"listening on")
    teacher = Client(f"TEACHER {TEACHER_TOKEN}")
    teacher.run("EXPERIMENT titre 0.05 mL")
    others = [sign_in(f"bench-{index}", LAPTOPS) for index in range(OTHER_GROUPS)]
    for_each(others, lambda laptops: laptops[0].run(*PUBLISH_ALL))
    subscribers = [laptop for laptops in others for laptop in laptops]
    for_each(subscribers, subscribe)

    [ann] = sign_in("ann", 1)
    ann.run("SUBSCRIBE titre")
    began = time.monotonic()
    assert ann.run(*PUBLISH_ALL) == ["OK"] * TRIALS
    took = time.monotonic() - began
    print(f"confirm {TRIALS} trials: {took:.2f} s")
    assert took < 10, took

    # All of them are independent, and everyone gets to hear of them.
    everything = summary_of((OTHER_GROUPS + 1) * TRIALS)
    assert ann.read_through("SUMMARY titre independent") == everything
    for_each(subscribers, lambda client: client.read_through(everything))

    # A batch hasn't begun while it's waiting its turn. This link sends everyone every result again,
    # so Ann's second trial arrives a second or more before the batch that the first one opens.
    teacher.run("EXPERIMENT conc 1 mM", "EXPERIMENT spare 1 g")
    subscribers[0].run("PUBLISH conc 1 5")
    ann.run("UNSUBSCRIBE titre", "SUBSCRIBE conc")
    teacher.run("LINK titre spare")
    ann.run("PUBLISH conc 1 5")
    time.sleep(0.05)
    ann.run("PUBLISH conc 2 5")
    summary = ann.read_through("SUMMARY conc independent")
    assert summary == "SUMMARY conc independent n=3 median=5 spread=0 mM", summary

    # A client that has finished sending still gets its batch.
    ann.socket.sendall(b"PUBLISH conc 3 5\n\nPUBLISH conc 4")
    ann.socket.shutdown(socket.SHUT_WR)
    assert ann.read_through("RESULT") == "RESULT conc ann 3 5 mM after=conc"
finally:
    broker.kill()
