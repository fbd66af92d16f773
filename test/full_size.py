#!/usr/bin/env python3
"""Runs the built server at its limits, and checks each layout as it arrives on the wire.

The argument is how many of the largest projects to try on a full stock. That's 3 by default, and
slow/all_limits.sh passes the limit of 20.
"""
import socket
import sys
import time

from support.broker import PORT, Client, enroll, publish, run_on_one_server, sell, subscribe
from support.layout_checks import check_offers
from support.samples import (
    MAX_FLAWS, MAX_PIECES, MAX_REMNANTS, QUILT, random_pieces, random_remnant, speckled,
)

PROJECT_COUNT = int(sys.argv[1]) if len(sys.argv) > 1 else 3
CLASS_SIZE = 300
DEVICE_COUNT = 20


def the_longest_request(staff):
    student = Client(enroll(staff, "sailmaker"))
    project = "s" * 40
    projects = {project: {f"{n:040}": (10_000, 10_000, "grain") for n in range(MAX_PIECES)}}
    subscribe(student, project, projects[project])
    remnant = "canvas 100000x100000 one-way"
    number = staff.ask(f"PUBLISH {remnant}")[1]
    assert check_offers(student.news(), projects, {number: remnant}) == [(project, number)]
    student.ask(f"UNSUBSCRIBE {project}")
    staff.ask(f"SELL {number}")


def a_large_class(staff):
    students = [Client(enroll(staff, f"student-{number}")) for number in range(CLASS_SIZE)]
    projects = {"tote": {"body": (400, 900, "grain"), "strap": (600, 80, "free")}}
    for student in students:
        subscribe(student, "tote", projects["tote"])
    remnant = "linen 500x1000 plain 5x5@10,10"
    number = staff.ask(f"PUBLISH {remnant}")[1]
    for student in students:
        assert check_offers(student.news(), projects, {number: remnant}) == [("tote", number)]
    staff.ask(f"SELL {number}")
    for student in students:
        assert student.news() == [f"SOLD {number}"]


def start_a_long_search(staff, student, flaw_count):
    """It finds nothing, and each flaw slows it down. Returns the numbers of its remnants."""
    for project in range(20):
        subscribe(student, f"quilt-{project}", QUILT)
    return publish(staff, "speckled", speckled(flaw_count), 800)


def a_busy_student_on_many_connections(staff):
    """Ann waits no longer for her offers than if the busy student had one connection."""
    ann, busy = Client(enroll(staff, "ann")), Client(enroll(staff, "busy"))
    subscribe(ann, "mat", {"top": (9, 9, "grain")})
    stock = start_a_long_search(staff, busy, MAX_FLAWS)
    assert ann.news().count("END") == len(stock)

    def seconds_to_sign_in():
        started = time.monotonic()
        assert Client(ann.sign_in).news().count("END") == len(stock)
        return time.monotonic() - started

    beside_one = seconds_to_sign_in()
    devices = [busy] + [Client(busy.sign_in) for _ in range(DEVICE_COUNT - 1)]
    beside_many = seconds_to_sign_in()
    assert beside_many < 3 * beside_one + 2, (beside_one, beside_many)

    staff.ask("REISSUE busy")
    assert all(device.read() == "BYE bad_token" for device in devices)
    ann.ask("UNSUBSCRIBE mat")
    sell(staff, stock)


def a_holder_whose_searches_are_queued(staff):
    """Each connection hears in 2 seconds of a hold, and of its end however staff end it, though it
    waits longer for its turn to search."""
    endings = [
        ("RELEASE {} holder", "RELEASED {}"),
        ("SELL {} holder", "SOLD {}"),
        ("SELLPART {} 1 holder", "SOLD {}"),
    ]
    busy = Client(enroll(staff, "holder"))
    subscribe(busy, "mat", {"top": (2000, 9, "grain")})
    wides = publish(staff, "wide", "2000x9 plain", len(endings))
    held = []
    for number in wides:
        assert busy.ask(f"HOLD {number}")[1] == "1"
        held.append(busy.read())
    busy.ask("UNSUBSCRIBE mat")
    start_a_long_search(staff, busy, MAX_FLAWS)

    started = time.monotonic()
    devices = [Client(busy.sign_in) for _ in range(DEVICE_COUNT - 1)]
    assert all(device.read() == line for device in devices for line in held)
    assert time.monotonic() - started < 2

    for number, (request, news) in zip(wides, endings):
        staff.ask(request.format(number))
        started = time.monotonic()
        assert all(device.read() == news.format(number) for device in [busy] + devices)
        assert (delay := time.monotonic() - started) < 2, (request, delay)

    staff.ask("REISSUE holder")
    for line in staff.ask("STOCK")[0]:
        staff.ask(f"SELL {line.split()[1]}")


def sign_in_and_hang_up(sign_in, last_words):
    """Returns whether the student got in."""
    with socket.create_connection(("127.0.0.1", PORT), timeout=120) as connection:
        connection.sendall(f"{sign_in}\n".encode() + last_words)
        return connection.recv(3) == b"OK\n"


def a_student_who_keeps_hanging_up(staff):
    """Searches end for connections that have gone, but not for one that has only stopped sending."""
    patient = Client(enroll(staff, "restless"))
    stock = start_a_long_search(staff, patient, 20)
    patient.send("PING")
    patient.socket.shutdown(socket.SHUT_WR)

    # Each round needs the seats that the one before it took.
    for last_words in [b"", b"PING\n", b""]:
        deadline = time.monotonic() + 60
        for _ in range(DEVICE_COUNT - 1):
            while not sign_in_and_hang_up(patient.sign_in, last_words):
                assert time.monotonic() < deadline, "the student is locked out"
                time.sleep(0.1)

    sell(staff, stock)
    assert patient.input.read().lstrip("\n") == "OK\n"


def the_largest_projects_on_a_full_stock(staff):
    remnants = [random_remnant(number) for number in range(MAX_REMNANTS)]
    stock = {staff.ask(f"PUBLISH {remnant}")[1]: remnant for remnant in remnants}
    assert staff.ask("STOCK")[0] == [f"REMNANT {n} {remnant}" for n, remnant in stock.items()]

    student = Client(enroll(staff, "quilter"))
    projects = {f"quilt-{n}": random_pieces(180 + 3 * n) for n in range(PROJECT_COUNT)}
    lines = []
    for project, pieces in projects.items():
        lines += subscribe(student, project, pieces)
    offers = check_offers(lines + student.news(), projects, stock)
    assert len(offers) > 100

    sell(staff, stock)
    assert sorted(student.news()) == sorted({f"SOLD {number}" for _, number in offers})


if __name__ == "__main__":
    run_on_one_server([
        the_longest_request,
        a_large_class,
        a_busy_student_on_many_connections,
        a_holder_whose_searches_are_queued,
        a_student_who_keeps_hanging_up,
        the_largest_projects_on_a_full_stock,
    ])
