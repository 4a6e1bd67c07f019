# What the scripts in this folder share: starting the built broker, and talking to it. The test
# runner sets PROGRAM and PORT, and doesn't run this file, since it doesn't begin with #!.
import os
import socket
import subprocess
from concurrent.futures import ThreadPoolExecutor
from contextlib import contextmanager

PORT = int(os.environ["PORT"])
TEACHER_TOKEN = os.urandom(16).hex()


# Returns the broker's process at once, without waiting for it to listen.
def launch_broker(*flags, stderr=None, **settings):
    return subprocess.Popen(
        [os.environ["PROGRAM"], "--listen", f"127.0.0.1:{PORT}", *flags],
        env={**os.environ, "TEACHER_TOKEN": TEACHER_TOKEN, **settings},
        stdout=subprocess.PIPE,
        stderr=stderr,
    )


# Gives a broker that's listening, and kills it at the end of the block.
@contextmanager
def running_broker(*flags, **settings):
    process = launch_broker(*flags, **settings)
    try:
        assert process.stdout.readline().startswith(b"listening on")
        yield process
    finally:
        process.kill()
        process.wait()


class Client:
    def __init__(self, sign_in):
        self.socket = socket.create_connection(("127.0.0.1", PORT), timeout=120)
        self.input = self.socket.makefile()
        self.run(sign_in)

    # Sends the requests in one write.
    def send(self, *requests):
        self.socket.sendall("".join(f"{line}\n" for line in requests).encode())

    def read(self):
        line = self.input.readline()
        assert line, "the broker closed the connection"
        return line.rstrip("\n")

    # Returns every line up to and including the next that starts with `prefix`.
    def read_through(self, prefix):
        lines = [self.read()]
        while not lines[-1].startswith(prefix):
            lines.append(self.read())
        return lines

    # Returns the next line that arrives, whatever it is.
    def ask(self, request):
        self.send(request)
        return self.read()

    # Sends the requests in one write, and expects just a bare OK for each, with nothing between.
    def run(self, *requests):
        self.send(*requests)
        for request in requests:
            reply = self.read()
            assert reply == "OK", (request, reply)

    # Returns the lines of a reply, without its OK.
    def reply_lines(self, request):
        self.send(request)
        return self.read_through("OK")[:-1]


def sign_in_teacher():
    return Client(f"TEACHER {TEACHER_TOKEN}")


def sign_in_group(name, token):
    return Client(f"HELLO {name} {token}")


# Returns the new group's token.
def enroll(teacher, name):
    reply = teacher.ask(f"GROUP {name}")
    assert reply.startswith("OK "), reply
    return reply.removeprefix("OK ")


# Calls `work` on every item at once, each in a thread of its own, and returns the results.
def in_parallel(items, work):
    with ThreadPoolExecutor(len(items)) as pool:
        return list(pool.map(work, items))
