#!/usr/bin/env python3
# Runs the built broker with the largest class and the fullest experiment that it allows, and then
# kills it. The test runner sets PROGRAM and PORT.
import os
import socket
import subprocess
import time
from concurrent.futures import ThreadPoolExecutor

GROUPS, EXPERIMENTS, TRIALS, CORRECTIONS = 100, 100, 50, 9
PORT = int(os.environ["PORT"])
TEACHER_TOKEN = os.urandom(16).hex()


def start_broker():
    broker = subprocess.Popen(
        [os.environ["PROGRAM"], "--listen", f"127.0.0.1:{PORT}"],
        env={**os.environ, "TEACHER_TOKEN": TEACHER_TOKEN, "STET_MEMORY": "400M"},
        stdout=subprocess.PIPE,
    )
    assert broker.stdout.readline().startswith(b"listening on")
    return broker


class Client:
    def __init__(self, sign_in):
        self.socket = socket.create_connection(("127.0.0.1", PORT), timeout=120)
        self.input = self.socket.makefile()
        self.run(sign_in)

    def read(self):
        line = self.input.readline()
        assert line, "the broker closed the connection"
        return line.rstrip("\n")

    def ask(self, line):
        self.socket.sendall(f"{line}\n".encode())
        return self.read()

    def run(self, line):
        reply = self.ask(line)
        assert reply == "OK", (line, reply)

    def read_through(self, prefix):
        lines = [self.read()]
        while not lines[-1].startswith(prefix):
            lines.append(self.read())
        return lines


def timed(what, work):
    began = time.monotonic()
    result = work()
    print(f"{what}: {time.monotonic() - began:.2f} s")
    return result


def for_each_group(work):
    with ThreadPoolExecutor(GROUPS) as pool:
        return list(pool.map(work, range(GROUPS)))


# Each of a group's trials ends at the group's number, so the values are 0 to 99, 50 times each.
def fill(index):
    for trial in range(1, TRIALS + 1):
        groups[index].run(f"PUBLISH e0 {trial} {index + CORRECTIONS}")
        for left in reversed(range(CORRECTIONS)):
            if (index, trial, left) != (0, TRIALS, 0):  # One correction is kept for later.
                groups[index].run(f"CORRECT e0 {trial} {index + left} {'x' * 200}")


def subscribe(client):
    client.run("SUBSCRIBE e0")
    lines = client.read_through("SUMMARY e0 independent")
    return len(lines), lines[-1]


ENTRIES = GROUPS * TRIALS * (1 + CORRECTIONS)
SUMMARY = "SUMMARY e0 independent n=5000 median=49.5 spread=50.0 g"

broker = start_broker()
try:
    teacher = Client(f"TEACHER {TEACHER_TOKEN}")
    for index in range(EXPERIMENTS):
        teacher.run(f"EXPERIMENT e{index} 0.1 g")
        teacher.run(f"LINK e0 e{index}")
    tokens = [teacher.ask(f"GROUP g{index}").removeprefix("OK ") for index in range(GROUPS)]
    assert teacher.ask("EXPERIMENT extra 1 g").startswith("ERR full")
    assert teacher.ask("GROUP extra").startswith("ERR full")
    groups = [Client(f"HELLO g{index} {token}") for index, token in enumerate(tokens)]

    timed("commit every value", lambda: for_each_group(fill))
    heard = timed("send them to all", lambda: for_each_group(lambda i: subscribe(groups[i])))
    assert set(heard) == {(ENTRIES + 1, SUMMARY)}, set(heard)

    groups[0].run(f"CORRECT e0 {TRIALS} 1000 nudge")
    heard = timed("push one more", lambda: for_each_group(lambda i: groups[i].read()))
    assert set(heard) == {f"CORRECTION e0 g0 {TRIALS} 1000.0 g after=e0 original=9.0"}, set(heard)

    broker.kill()
    broker.wait()
    broker = timed("restart", start_broker)
    teacher = Client(f"TEACHER {TEACHER_TOKEN}")
    assert teacher.ask("RECORD e0").startswith("ENTRY")
    assert len(timed("send the record", lambda: teacher.read_through("OK"))) == ENTRIES
    assert subscribe(teacher) == (ENTRIES + 2, SUMMARY)

    # The sighting survived, and it reaches the far end of the links.
    group = Client(f"HELLO g7 {tokens[7]}")
    group.run("SUBSCRIBE e99")
    group.run("PUBLISH e99 1 7")
    assert group.read() == "RESULT e99 g7 1 7.0 g after=e0"

    # Nobody else on this machine can read the results from the disk.
    assert os.stat("data").st_mode & 0o077 == 0

    broker.terminate()
    assert broker.wait(timeout=20) == 0
finally:
    broker.kill()
