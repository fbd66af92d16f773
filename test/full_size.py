#!/usr/bin/env python3
"""Runs the built server at its limits, and checks each layout as it arrives on the wire.

The argument is how many of the largest projects to try on a full stock. That's 3 by default, and
slow/all_limits.sh passes the limit of 20.
"""
import itertools
import os
import random
import re
import socket
import subprocess
import sys
import time

PORT = int(os.environ["PORT"])
STAFF_TOKEN = "a-token-for-the-staff-in-tests"
MAX_REMNANTS, MAX_FLAWS, MAX_PIECES = 2000, 50, 100
PROJECT_COUNT = int(sys.argv[1]) if len(sys.argv) > 1 else 3
CLASS_SIZE = 300
DEVICE_COUNT = 20

rng = random.Random(1)


class Client:
    def __init__(self, sign_in):
        self.socket = socket.create_connection(("127.0.0.1", PORT), timeout=120)
        self.input = self.socket.makefile()
        self.sign_in = sign_in
        self.ask(sign_in)

    def read(self):
        return self.input.readline().rstrip("\n")

    def ask(self, request):
        """Returns the lines that come before the reply, and what follows its OK."""
        self.socket.sendall(f"{request}\n".encode())
        lines = []
        while not (line := self.read()).startswith("OK"):
            assert line and not line.startswith(("ERR", "BYE")), (request, line)
            lines.append(line)
        return lines, line[3:]

    def news(self):
        return self.ask("PING")[0]


def numbers(word):
    return tuple(int(number) for number in re.split("[x@,]", word))


def gap(first, second):
    """The distance between two rectangles, which is negative if they overlap."""
    width, length, x, y = first
    other_width, other_length, other_x, other_y = second
    across = max(other_x - x - width, x - other_x - other_width)
    along = max(other_y - y - length, y - other_y - other_length)
    return max(across, along)


def check_layout(cut_lines, pieces, remnant):
    _, size, fabric_print, *flaw_words = remnant.split()
    cloth_width, cloth_length = numbers(size)
    flaws = [numbers(word) for word in flaw_words]
    assert sorted(line.split()[1] for line in cut_lines) == sorted(pieces)

    places = []
    for line in cut_lines:
        _, name, place_word, direction = line.split()
        width, length, x, y = place = numbers(place_word)
        if direction == "turned":
            assert pieces[name] == (length, width, "free") and fabric_print == "plain", line
        else:
            assert direction == "straight" and pieces[name][:2] == (width, length), line
        assert 0 <= x <= cloth_width - width and 0 <= y <= cloth_length - length, line
        assert all(gap(place, flaw) > 0 for flaw in flaws), line
        assert all(gap(place, other) >= 0 for other in places), line
        places.append(place)


def check_offers(lines, projects, stock):
    """Returns the project and the remnant of each offer."""
    offers = []
    lines = iter(lines)
    for header in lines:
        word, project, number, remnant = header.split(" ", 3)
        assert word == "OFFER" and remnant == stock[number], header
        cut_lines = list(itertools.takewhile(lambda line: line != "END", lines))
        check_layout(cut_lines, projects[project], remnant)
        offers.append((project, number))
    assert len(set(offers)) == len(offers)
    return offers


def random_remnant(number):
    width, length = rng.randint(500, 1500), rng.randint(300, 1500)
    flaws = " ".join(
        f"5x5@{rng.randint(0, width - 5)},{rng.randint(0, length - 5)}" for _ in range(MAX_FLAWS)
    )
    return f"{number:040} {width}x{length} {rng.choice(['plain', 'one-way'])} {flaws}"


def random_pieces(longest):
    return {
        f"{number:040}": (
            rng.randint(20, longest),
            rng.randint(20, longest),
            rng.choice(["grain", "free"]),
        )
        for number in range(MAX_PIECES)
    }


def enroll(staff, name):
    return Client(f"STUDENT {name} {staff.ask(f'ENROLL {name}')[1]}")


def subscribe(student, project, pieces):
    words = (f"{name}:{width}x{length}:{grain}" for name, (width, length, grain) in pieces.items())
    return student.ask(f"SUBSCRIBE {project} {' '.join(words)}")[0]


def the_longest_request(staff):
    student = enroll(staff, "sailmaker")
    project = "s" * 40
    projects = {project: {f"{n:040}": (10_000, 10_000, "grain") for n in range(MAX_PIECES)}}
    subscribe(student, project, projects[project])
    remnant = "canvas 100000x100000 one-way"
    number = staff.ask(f"PUBLISH {remnant}")[1]
    assert check_offers(student.news(), projects, {number: remnant}) == [(project, number)]
    student.ask(f"UNSUBSCRIBE {project}")
    staff.ask(f"SELL {number}")


def a_large_class(staff):
    students = [enroll(staff, f"student-{number}") for number in range(CLASS_SIZE)]
    projects = {"tote": {"body": (400, 900, "grain"), "strap": (600, 80, "free")}}
    for student in students:
        subscribe(student, "tote", projects["tote"])
    remnant = "linen 500x1000 plain 5x5@10,10"
    number = staff.ask(f"PUBLISH {remnant}")[1]
    for student in students:
        assert check_offers(student.news(), projects, {number: remnant}) == [("tote", number)]
    staff.ask(f"SELL {number}")
    for student in students:
        assert student.news() == [f"SOLD {number}"]


def start_a_long_search(staff, student, flaw_count):
    """It finds nothing, and each flaw slows it down. Returns the numbers of its remnants."""
    # Each piece fits and so does their area, but they never all do, so every order is tried.
    pieces = {f"p{n}": (91 + n % 10, 91 + n // 10, "free") for n in range(MAX_PIECES)}
    for project in range(20):
        subscribe(student, f"quilt-{project}", pieces)
    flaws = " ".join(f"1x1@{n * 20},{500 + n * 37 % 50 * 10}" for n in range(flaw_count))
    return [staff.ask(f"PUBLISH r{n} 1000x1000 plain {flaws}")[1] for n in range(800)]


def a_busy_student_on_many_connections(staff):
    """Ann waits no longer for her offers than if the busy student had one connection."""
    ann, busy = enroll(staff, "ann"), enroll(staff, "busy")
    subscribe(ann, "mat", {"top": (9, 9, "grain")})
    stock = start_a_long_search(staff, busy, MAX_FLAWS)
    assert ann.news().count("END") == len(stock)

    def seconds_to_sign_in():
        started = time.monotonic()
        assert Client(ann.sign_in).news().count("END") == len(stock)
        return time.monotonic() - started

    beside_one = seconds_to_sign_in()
    devices = [busy] + [Client(busy.sign_in) for _ in range(DEVICE_COUNT - 1)]
    beside_many = seconds_to_sign_in()
    assert beside_many < 3 * beside_one + 2, (beside_one, beside_many)

    staff.ask("REISSUE busy")
    assert all(device.read() == "BYE bad_token" for device in devices)
    ann.ask("UNSUBSCRIBE mat")
    for number in stock:
        staff.ask(f"SELL {number}")


def a_holder_whose_searches_are_queued(staff):
    """Each connection hears in 2 seconds of a hold, and of its end however staff end it, though it
    waits longer for its turn to search."""
    endings = [
        ("RELEASE {} holder", "RELEASED {}"),
        ("SELL {} holder", "SOLD {}"),
        ("SELLPART {} 1 holder", "SOLD {}"),
    ]
    busy = enroll(staff, "holder")
    subscribe(busy, "mat", {"top": (2000, 9, "grain")})
    wides = [staff.ask(f"PUBLISH wide-{n} 2000x9 plain")[1] for n in range(len(endings))]
    held = []
    for number in wides:
        assert busy.ask(f"HOLD {number}")[1] == "1"
        held.append(busy.read())
    busy.ask("UNSUBSCRIBE mat")
    start_a_long_search(staff, busy, MAX_FLAWS)

    started = time.monotonic()
    devices = [Client(busy.sign_in) for _ in range(DEVICE_COUNT - 1)]
    assert all(device.read() == line for device in devices for line in held)
    assert time.monotonic() - started < 2

    for number, (request, news) in zip(wides, endings):
        staff.ask(request.format(number))
        started = time.monotonic()
        assert all(device.read() == news.format(number) for device in [busy] + devices)
        assert (delay := time.monotonic() - started) < 2, (request, delay)

    staff.ask("REISSUE holder")
    for line in staff.ask("STOCK")[0]:
        staff.ask(f"SELL {line.split()[1]}")


def sign_in_and_hang_up(sign_in, last_words):
    """Returns whether the student got in."""
    with socket.create_connection(("127.0.0.1", PORT), timeout=120) as connection:
        connection.sendall(f"{sign_in}\n".encode() + last_words)
        return connection.recv(3) == b"OK\n"


def a_student_who_keeps_hanging_up(staff):
    """Searches end for connections that have gone, but not for one that has only stopped sending."""
    patient = enroll(staff, "restless")
    stock = start_a_long_search(staff, patient, 20)
    patient.socket.sendall(b"PING\n")
    patient.socket.shutdown(socket.SHUT_WR)

    # Each round needs the seats that the one before it took.
    for last_words in [b"", b"PING\n", b""]:
        deadline = time.monotonic() + 60
        for _ in range(DEVICE_COUNT - 1):
            while not sign_in_and_hang_up(patient.sign_in, last_words):
                assert time.monotonic() < deadline, "the student is locked out"
                time.sleep(0.1)

    for number in stock:
        staff.ask(f"SELL {number}")
    assert patient.input.read().lstrip("\n") == "OK\n"


def the_largest_projects_on_a_full_stock(staff):
    remnants = [random_remnant(number) for number in range(MAX_REMNANTS)]
    stock = {staff.ask(f"PUBLISH {remnant}")[1]: remnant for remnant in remnants}
    assert staff.ask("STOCK")[0] == [f"REMNANT {n} {remnant}" for n, remnant in stock.items()]

    student = enroll(staff, "quilter")
    projects = {f"quilt-{n}": random_pieces(180 + 3 * n) for n in range(PROJECT_COUNT)}
    lines = []
    for project, pieces in projects.items():
        lines += subscribe(student, project, pieces)
    offers = check_offers(lines + student.news(), projects, stock)
    assert len(offers) > 100

    for number in stock:
        staff.ask(f"SELL {number}")
    assert sorted(student.news()) == sorted({f"SOLD {number}" for _, number in offers})


def run(cases):
    server = subprocess.Popen(
        [os.environ["PROGRAM"], "--listen", f"127.0.0.1:{PORT}"],
        env={**os.environ, "STAFF_TOKENS": f"meg:{STAFF_TOKEN}"},
        stdout=subprocess.PIPE,
    )
    try:
        assert server.stdout.readline().startswith(b"listening on ")
        staff = Client(f"STAFF {STAFF_TOKEN}")
        for case in cases:
            started = time.monotonic()
            case(staff)
            print(f"{case.__name__}: {time.monotonic() - started:.1f} s")
        server.terminate()
        assert server.wait(20) == 0
    finally:
        server.kill()


if __name__ == "__main__":
    run([
        the_longest_request,
        a_large_class,
        a_busy_student_on_many_connections,
        a_holder_whose_searches_are_queued,
        a_student_who_keeps_hanging_up,
        the_largest_projects_on_a_full_stock,
    ])
