#!/usr/bin/env python3
# With DATA_THERE=1, the built broker refuses a mistyped --data, and still opens the right folder.
import os
import subprocess

from broker import enroll, launch_broker, running_broker, sign_in_group, sign_in_teacher

with running_broker("--data", "class") as broker:
    teacher = sign_in_teacher()
    teacher.run("EXPERIMENT titre 0.05 mL")
    sign_in_group("bo", enroll(teacher, "bo")).run("PUBLISH titre 1 24.10")
    broker.terminate()
    assert broker.wait(timeout=20) == 0

mistyped = launch_broker("--data", "calss", stderr=subprocess.PIPE, DATA_THERE="1")
try:
    _, complaint = mistyped.communicate(timeout=20)
finally:
    mistyped.kill()
assert mistyped.returncode == 2, mistyped.returncode
assert b"DATA_THERE" in complaint, complaint
assert not os.path.exists("calss")

with running_broker("--data", "class", DATA_THERE="1"):
    [entry] = sign_in_teacher().reply_lines("RECORD titre")
    assert entry.endswith("Z bo 1 24.1 mL independent"), entry
