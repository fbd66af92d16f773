#!/usr/bin/env python3
"""Fills the built server with connections, and checks who keeps their place.

A simulated server has room for tens of thousands, so this gives a real one few file descriptors.
"""
import itertools
import os
import resource
import socket
import subprocess
import time

PORT = int(os.environ["PORT"])
STAFF_TOKEN = "a-token-for-the-staff-in-tests"
MAX_FILES = 128
IDLE_SECONDS = 5  # A full listener may evict a client who has been silent for this long.
SIGN_IN_FIRST = "ERR sign_in_first the server is busy, so sign in with your first line"
TOO_MANY_SIGN_INS = "ERR too_many_sign_ins you have all the connections that you may, so close one first"


class Client:
    def __init__(self):
        self.socket = socket.create_connection(("127.0.0.1", PORT), timeout=30)
        self.input = self.socket.makefile()

    def read(self):
        return self.input.readline().rstrip("\n")

    def ask(self, request):
        self.socket.sendall(f"{request}\n".encode())
        return self.read()


def connect_until(refusal, requests):
    """Sends each request on a new connection. Returns those that got in before the refusal."""
    clients = []
    for request in itertools.islice(requests, MAX_FILES):
        client = Client()
        reply = client.ask(request)
        if reply != "OK":
            assert (reply, client.input.read()) == (refusal, ""), reply
            return clients
        clients.append(client)
    raise AssertionError("nobody was turned away")


def sign_in_staff():
    staff = Client()
    assert (reply := staff.ask(f"STAFF {STAFF_TOKEN}")) == "OK", reply
    return staff


def enroll(staff, name):
    """Returns the line that signs the student in."""
    return f"STUDENT {name} {staff.ask(f'ENROLL {name}').removeprefix('OK ')}"


def check_eviction():
    staff = sign_in_staff()
    sign_ins = iter([enroll(staff, f"student-{number}") for number in range(MAX_FILES)])
    ann = Client()
    assert ann.ask(next(sign_ins)) == "OK"
    strangers = connect_until(SIGN_IN_FIRST, itertools.repeat("PING"))
    assert len(strangers) >= 10
    early_students = connect_until("BYE full", sign_ins)

    # Students take the places of the idle strangers, though Ann and the staff have been idle longer.
    time.sleep(IDLE_SECONDS + 1)
    students = connect_until("BYE full", sign_ins)
    assert len(students) == len(strangers), (len(students), len(strangers))
    for stranger in strangers:
        assert stranger.input.read() == "BYE idle\n"

    students += [ann, *early_students]
    for student in students:
        assert student.ask("SUBSCRIBE mat top:9x9:grain") == "OK"

    # Now that everyone has signed in, nobody makes room, however idle they are.
    time.sleep(IDLE_SECONDS + 1)
    assert connect_until("BYE full", ["PING"]) == []
    assert staff.ask("PUBLISH linen 9x9 plain") == "OK 1"
    for student in students:
        assert student.read() == "OFFER mat 1 linen 9x9 plain"


def check_one_student_leaves_room():
    devices = connect_until(TOO_MANY_SIGN_INS, itertools.repeat(enroll(sign_in_staff(), "ann")))
    assert Client().ask(enroll(sign_in_staff(), "bo")) == "OK"
    assert [device.ask("PING") for device in devices] == ["OK"] * 20


def check_strangers_leave_room():
    strangers = connect_until(SIGN_IN_FIRST, itertools.repeat("PING"))
    assert connect_until(SIGN_IN_FIRST, [""]) == connect_until(SIGN_IN_FIRST, ["SELL"]) == []
    sign_in = enroll(sign_in_staff(), "bo")
    assert Client().ask(sign_in) == strangers[0].ask(sign_in) == "OK"


def check_a_replaced_token_leaves_room():
    """On a full server, connections that read nothing give their places up after REISSUE."""
    staff = sign_in_staff()
    sign_ins = iter([enroll(staff, f"student-{number}") for number in range(MAX_FILES)])
    thieves = connect_until(TOO_MANY_SIGN_INS, itertools.repeat(enroll(staff, "hal")))
    for number in range(20):
        assert thieves[0].ask(f"SUBSCRIBE quilt-{number}" + f" {'p' * 40}:9x9:free" * 100) == "OK"
    for thief in thieves:
        thief.socket.sendall(b"PROJECTS\n" * 200)
    students = connect_until("BYE full", sign_ins)
    time.sleep(3)

    sign_in = f"STUDENT hal {staff.ask('REISSUE hal').removeprefix('OK ')}"
    time.sleep(6)  # It takes up to 4 seconds.
    assert len(connect_until("BYE full", itertools.repeat(sign_in))) == 20
    assert all(student.ask("PING") == "OK" for student in students)


def run_on_new_server(check):
    server = subprocess.Popen(
        [os.environ["PROGRAM"], "--listen", f"127.0.0.1:{PORT}", "--data", check.__name__],
        env={**os.environ, "STAFF_TOKENS": f"meg:{STAFF_TOKEN}"},
        stdout=subprocess.PIPE,
        preexec_fn=lambda: resource.setrlimit(resource.RLIMIT_NOFILE, (MAX_FILES, MAX_FILES)),
    )
    try:
        assert server.stdout.readline().startswith(b"listening on ")
        check()
        server.terminate()
        assert server.wait(20) == 0
    finally:
        server.kill()


if __name__ == "__main__":
    for check in [
        check_one_student_leaves_room,
        check_strangers_leave_room,
        check_a_replaced_token_leaves_room,
        check_eviction,
    ]:
        run_on_new_server(check)
