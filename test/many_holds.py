#!/usr/bin/env python3
"""Runs the built server with a hold on every remnant of a full stock, and with a very long line."""
import datetime
import time
from concurrent.futures import ThreadPoolExecutor

from support.broker import STAFF_SIGN_IN, Client, enroll, publish, run_case, running_server
from support.samples import MAX_REMNANTS

MAX_LINES = 5
CLASS_SIZE = MAX_REMNANTS // MAX_LINES


def lapse_time(line):
    return datetime.datetime.strptime(line.split()[-1], "%Y-%m-%dT%H:%M:%S%z").timestamp()


def student_with_mat(staff, name, size):
    student = Client(enroll(staff, name))
    student.ask(f"SUBSCRIBE mat top:{size}:grain")
    return student


def a_line_of_the_whole_class(staff):
    names = [f"{at:040}" for at in range(CLASS_SIZE)]
    number = staff.ask("PUBLISH linen 5000x5000 plain")[1]
    students = [student_with_mat(staff, name, "5000x5000") for name in names]
    for place, student in enumerate(students, 1):
        assert student.ask(f"HOLD {number}")[1] == f"{place}"
    assert [line.split()[2] for line in staff.ask("HOLDS")[0]] == names

    for name, student in zip(names, students):
        assert student.read().startswith(f"HELD {number} ")
        staff.ask(f"RELEASE {number} {name}")
        assert student.read() == f"RELEASED {number}"
    staff.ask(f"SELL {number}")


def a_hold_on_every_remnant(staff):
    """Nobody asks, and each student hears of all five lapses within 2 seconds."""
    # Each size fits just one student's project.
    sizes = [f"{at + 1}x{CLASS_SIZE - at}" for at in range(CLASS_SIZE)]
    numbers = [publish(staff, f"r{size}", f"{size} plain", MAX_LINES) for size in sizes]
    students = [student_with_mat(staff, f"student-{size}", size) for size in sizes]
    for student in students:
        assert student.news().count("END") == MAX_LINES

    with ThreadPoolExecutor(CLASS_SIZE) as pool:
        list(pool.map(hold_until_released, students, numbers))
    assert staff.ask("HOLDS")[0] == []


def hold_until_released(student, numbers):
    student.socket.sendall("".join(f"HOLD {number}\n" for number in numbers).encode())
    lapse_times, released = {}, set()
    while released != set(numbers):
        line = student.read()
        word, number, *_ = line.split()
        if word == "HELD":
            lapse_times[number] = lapse_time(line)
        elif word == "RELEASED":
            assert 0 <= time.time() - lapse_times[number] < 2, line
            released.add(number)
        else:
            assert line == "OK 1", line


if __name__ == "__main__":
    # They share a data folder, so the second also starts on what a kill left of the first.
    for case, hold_seconds in [(a_line_of_the_whole_class, 3600), (a_hold_on_every_remnant, 10)]:
        with running_server("--hold-seconds", f"{hold_seconds}", ends_with_kill=True):
            run_case(case, Client(STAFF_SIGN_IN))
