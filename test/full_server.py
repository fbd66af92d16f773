#!/usr/bin/env python3
"""Fills the built server with connections, and checks who is kept.

A simulated server has room for tens of thousands, so this gives a real one few file descriptors.
"""
import itertools
import time

from support.broker import STAFF_SIGN_IN, Client, enroll, reissue, run_case, running_server

MAX_FILES = 128
IDLE_SECONDS = 5  # A full listener may evict a client who has been silent for this long.
SIGN_IN_FIRST = "ERR sign_in_first the server is busy, so sign in with your first line"
TOO_MANY_SIGN_INS = "ERR too_many_sign_ins you have all the connections that you may, so close one first"


def connect(sign_in=None):
    return Client(sign_in, timeout=30)


def connect_until(refusal, requests):
    """Sends each request on a new connection. Returns those that got in before the refusal."""
    clients = []
    for request in itertools.islice(requests, MAX_FILES):
        client = connect()
        reply = client.exchange(request)
        if reply != "OK":
            assert (reply, client.input.read()) == (refusal, ""), reply
            return clients
        clients.append(client)
    raise AssertionError("nobody was turned away")


def check_eviction():
    staff = connect(STAFF_SIGN_IN)
    sign_ins = iter([enroll(staff, f"student-{number}") for number in range(MAX_FILES)])
    ann = connect(next(sign_ins))
    strangers = connect_until(SIGN_IN_FIRST, itertools.repeat("PING"))
    assert len(strangers) >= 10
    early_students = connect_until("BYE full", sign_ins)

    # Students replace the idle strangers, though Ann and the staff have been idle longer.
    time.sleep(IDLE_SECONDS + 1)
    students = connect_until("BYE full", sign_ins)
    assert len(students) == len(strangers), (len(students), len(strangers))
    for stranger in strangers:
        assert stranger.input.read() == "BYE idle\n"

    students += [ann, *early_students]
    for student in students:
        assert student.exchange("SUBSCRIBE mat top:9x9:grain") == "OK"

    # Now that everyone has signed in, nobody makes room, however idle they are.
    time.sleep(IDLE_SECONDS + 1)
    assert connect_until("BYE full", ["PING"]) == []
    assert staff.exchange("PUBLISH linen 9x9 plain") == "OK 1"
    for student in students:
        assert student.read() == "OFFER mat 1 linen 9x9 plain"


def check_one_student_leaves_room():
    devices = connect_until(TOO_MANY_SIGN_INS, itertools.repeat(enroll(connect(STAFF_SIGN_IN), "ann")))
    assert connect().exchange(enroll(connect(STAFF_SIGN_IN), "bo")) == "OK"
    assert [device.exchange("PING") for device in devices] == ["OK"] * 20


def check_strangers_leave_room():
    strangers = connect_until(SIGN_IN_FIRST, itertools.repeat("PING"))
    assert connect_until(SIGN_IN_FIRST, [""]) == connect_until(SIGN_IN_FIRST, ["SELL"]) == []
    sign_in = enroll(connect(STAFF_SIGN_IN), "bo")
    assert connect().exchange(sign_in) == strangers[0].exchange(sign_in) == "OK"


def check_a_replaced_token_leaves_room():
    """On a full server, connections that read nothing make room after REISSUE."""
    staff = connect(STAFF_SIGN_IN)
    sign_ins = iter([enroll(staff, f"student-{number}") for number in range(MAX_FILES)])
    thieves = connect_until(TOO_MANY_SIGN_INS, itertools.repeat(enroll(staff, "hal")))
    for number in range(20):
        assert thieves[0].exchange(f"SUBSCRIBE quilt-{number}" + f" {'p' * 40}:9x9:free" * 100) == "OK"
    for thief in thieves:
        thief.socket.sendall(b"PROJECTS\n" * 200)
    students = connect_until("BYE full", sign_ins)
    time.sleep(3)

    sign_in = reissue(staff, "hal")
    time.sleep(6)  # It takes up to 4 seconds.
    assert len(connect_until("BYE full", itertools.repeat(sign_in))) == 20
    assert all(student.exchange("PING") == "OK" for student in students)


if __name__ == "__main__":
    for check in [
        check_one_student_leaves_room,
        check_strangers_leave_room,
        check_a_replaced_token_leaves_room,
        check_eviction,
    ]:
        with running_server("--data", check.__name__, max_files=MAX_FILES):
            run_case(check)
