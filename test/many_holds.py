#!/usr/bin/env python3
"""Runs the built server with a hold on every remnant of a full stock, and with a very long line."""
import contextlib
import datetime
import os
import socket
import subprocess
import time
from concurrent.futures import ThreadPoolExecutor

PORT = int(os.environ["PORT"])
STAFF_TOKEN = "a-token-for-the-staff-in-tests"
MAX_REMNANTS, MAX_LINES = 2000, 5
CLASS_SIZE = MAX_REMNANTS // MAX_LINES


class Client:
    def __init__(self, sign_in):
        self.socket = socket.create_connection(("127.0.0.1", PORT), timeout=120)
        self.input = self.socket.makefile()
        self.ask(sign_in)

    def read(self):
        return self.input.readline().rstrip("\n")

    def ask(self, request):
        """Returns the lines that come before the reply, and what follows its OK."""
        self.socket.sendall(f"{request}\n".encode())
        lines = []
        while not (line := self.read()).startswith("OK"):
            assert line and not line.startswith(("ERR", "BYE")), (request, line)
            lines.append(line)
        return lines, line[3:]


@contextlib.contextmanager
def running(hold_seconds):
    """Yields a staff connection, and then kills the server."""
    server = subprocess.Popen(
        [os.environ["PROGRAM"], "--listen", f"127.0.0.1:{PORT}", "--hold-seconds", f"{hold_seconds}"],
        env={**os.environ, "STAFF_TOKENS": f"meg:{STAFF_TOKEN}"},
        stdout=subprocess.PIPE,
    )
    try:
        assert server.stdout.readline().startswith(b"listening on ")
        yield Client(f"STAFF {STAFF_TOKEN}")
    finally:
        server.kill()
        server.wait()


def lapse_time(line):
    return datetime.datetime.strptime(line.split()[-1], "%Y-%m-%dT%H:%M:%S%z").timestamp()


def enroll(staff, name, size):
    student = Client(f"STUDENT {name} {staff.ask(f'ENROLL {name}')[1]}")
    student.ask(f"SUBSCRIBE mat top:{size}:grain")
    return student


def a_line_of_the_whole_class():
    names = [f"{at:040}" for at in range(CLASS_SIZE)]
    with running(hold_seconds=3600) as staff:
        number = staff.ask("PUBLISH linen 5000x5000 plain")[1]
        students = [enroll(staff, name, "5000x5000") for name in names]
        for place, student in enumerate(students, 1):
            assert student.ask(f"HOLD {number}")[1] == f"{place}"
        assert [line.split()[2] for line in staff.ask("HOLDS")[0]] == names

        for name, student in zip(names, students):
            assert student.read().startswith(f"HELD {number} ")
            staff.ask(f"RELEASE {number} {name}")
            assert student.read() == f"RELEASED {number}"
        staff.ask(f"SELL {number}")


def a_hold_on_every_remnant():
    """Nobody asks, and each student hears of all five lapses within 2 seconds."""
    with running(hold_seconds=10) as staff:
        # Each size fits just one student's project.
        sizes = [f"{at + 1}x{CLASS_SIZE - at}" for at in range(CLASS_SIZE)]
        numbers = [
            [staff.ask(f"PUBLISH r{size}-{n} {size} plain")[1] for n in range(MAX_LINES)]
            for size in sizes
        ]
        students = [enroll(staff, f"student-{size}", size) for size in sizes]
        for student in students:
            assert student.ask("PING")[0].count("END") == MAX_LINES

        with ThreadPoolExecutor(CLASS_SIZE) as pool:
            list(pool.map(hold_until_released, students, numbers))
        assert staff.ask("HOLDS")[0] == []


def hold_until_released(student, numbers):
    student.socket.sendall("".join(f"HOLD {number}\n" for number in numbers).encode())
    lapse_times, released = {}, set()
    while released != set(numbers):
        line = student.read()
        word, number, *_ = line.split()
        if word == "HELD":
            lapse_times[number] = lapse_time(line)
        elif word == "RELEASED":
            assert 0 <= time.time() - lapse_times[number] < 2, line
            released.add(number)
        else:
            assert line == "OK 1", line


if __name__ == "__main__":
    for case in [a_line_of_the_whole_class, a_hold_on_every_remnant]:
        started = time.monotonic()
        case()
        print(f"{case.__name__}: {time.monotonic() - started:.1f} s")
