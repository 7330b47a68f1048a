#!/usr/bin/env python3
"""Runs the built program, $PROGRAM, on a large university's catalog and a very long plan."""
import fcntl
import json
import os
import pty
import random
import select
import struct
import subprocess
import termios
import time

CATALOG_SIZE, PLAN_SIZE, CORE_SIZE, CHOICES = 10_000, 120, 60, 20
# The plan begins next year, so that none of its terms has ended, whenever this is run.
FIRST_YEAR = time.localtime().tm_year + 1
COMMAND = [os.environ["PROGRAM"], "catalog.json", "degree.json", "plan.json"]


def save(name, value):
    with open(name, "w") as file:
        json.dump(value, file)


# Each course needs the one that's two before it, so a failure slides half of the plan.
codes = [f"C {number}" for number in range(CATALOG_SIZE)]
save("catalog.json", {"courses": [
    {"code": code, "title": f"Course {number}", "credits": 4, "offered": ["spring", "fall"],
     "prerequisites": [codes[number - 2]] if number >= 2 else []}
    for number, code in enumerate(codes)
]})

# The choices overlap, and ask for more courses than the plan has, so they have to be searched.
random.seed(1)
electives = codes[CORE_SIZE:PLAN_SIZE]
save("degree.json", {"name": "Everything", "credits": 480, "requirements": [
    {"name": "Core", "courses": codes[:CORE_SIZE]},
    {"name": "Free", "choose": 10, "courses": ["*"]},
    *({"name": f"Area {number}", "choose": random.randint(2, 4), "courses": random.sample(electives, 6)}
      for number in range(CHOICES)),
]})
entries = [
    {"course": code, "term": f"{['Spring', 'Fall'][number // 2 % 2]} {FIRST_YEAR + number // 4}"}
    for number, code in enumerate(codes[:PLAN_SIZE])
]
save("plan.json", {"limits": {}, "entries": entries})


def press(keyboard, keys, expected):
    start, screen = time.monotonic(), b""
    os.write(keyboard, keys.encode())
    while expected.encode() not in screen:
        assert select.select([keyboard], [], [], 20)[0], f"{keys!r} didn't show {expected!r}"
        screen += os.read(keyboard, 65536)
    print(f"{keys!r}: {time.monotonic() - start:.3f} s")


def run(*steps):
    keyboard, terminal = pty.openpty()
    fcntl.ioctl(terminal, termios.TIOCSWINSZ, struct.pack("4H", 80, 100, 0, 0))
    program = subprocess.Popen(COMMAND, stdin=terminal, stdout=terminal)
    os.close(terminal)
    try:
        for keys, expected in [("", "Requirements"), *steps, ("q", "\x1b[?1049l")]:
            press(keyboard, keys, expected)
        assert program.wait(20) == 0
    finally:
        program.kill()


run(("f", "retake"), ("\ra", "Add a course"), ("c9999", "9997"), ("\rp", "COURSES"), ("\r", "Printed"))
printed = subprocess.run(COMMAND + ["--print"], capture_output=True, text=True, check=True).stdout
assert f"from Fall {FIRST_YEAR + 29} to Spring {FIRST_YEAR + 30}, 1 term later" in printed, printed
assert f"C 9999 in Spring {FIRST_YEAR}: Needs C 9997 first." in printed, printed
with open("printout.txt") as file:
    assert file.read() == printed

# Now every term is off from the plan's end until the year 9990, and then its first is taken off.
save("plan.json", {"limits": {}, "entries": entries, "terms_off": [
    f"{season} {year}" for year in range(FIRST_YEAR + 30, 9990)
    for season in ["Winter", "Spring", "Summer", "Fall"]
]})
run(("o", "taken off"), ("\r\x1b[B\x1b[B", "If failed"), ("p", "COURSES"), ("\r", "Printed"))
with open("printout.txt") as file:
    printed = file.read()
assert printed.count("Term off") == 4 * (9990 - FIRST_YEAR - 30) + 1
assert "Spring 9990  C 118" in printed and "PROBLEMS" not in printed
