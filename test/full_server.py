#!/usr/bin/env python3
"""Fills the built server with connections, and checks who keeps their place.

A simulated server has room for tens of thousands, so this gives a real one few file descriptors.
"""
import os
import resource
import socket
import subprocess
import time

PORT = int(os.environ["PORT"])
STAFF_TOKEN = "a-token-for-the-staff-in-tests"
MAX_FILES = 128
IDLE_SECONDS = 5  # A full listener may evict a client who has been silent for this long.


class Client:
    def __init__(self):
        self.socket = socket.create_connection(("127.0.0.1", PORT), timeout=30)
        self.input = self.socket.makefile()

    def read(self):
        return self.input.readline().rstrip("\n")

    def ask(self, request):
        self.socket.sendall(f"{request}\n".encode())
        return self.read()


def connect_until_full(request):
    """Returns the clients who got in before one was turned away."""
    clients = []
    for _ in range(MAX_FILES):
        client = Client()
        reply = client.ask(request)
        if reply != "OK":
            assert (reply, client.input.read()) == ("BYE full", ""), reply
            return clients
        clients.append(client)
    raise AssertionError("nobody was turned away")


def check_eviction():
    staff, ann = Client(), Client()
    assert staff.ask(f"STAFF {STAFF_TOKEN}") == "OK"
    sign_in = f"STUDENT ann {staff.ask('ENROLL ann').removeprefix('OK ')}"
    assert ann.ask(sign_in) == "OK"
    assert ann.ask("SUBSCRIBE mat top:9x9:grain") == "OK"
    strangers = connect_until_full("PING")
    assert len(strangers) >= 10

    # Students take the places of the idle strangers, though Ann and the staff have been idle longer.
    time.sleep(IDLE_SECONDS + 1)
    students = connect_until_full(sign_in)
    assert len(students) == len(strangers), (len(students), len(strangers))
    for stranger in strangers:
        assert stranger.input.read() == "BYE idle\n"

    # Now that everyone has signed in, nobody makes room, however idle they are.
    time.sleep(IDLE_SECONDS + 1)
    assert connect_until_full("PING") == []
    assert staff.ask("PUBLISH linen 9x9 plain") == "OK 1"
    for student in [ann, *students]:
        assert student.read() == "OFFER mat 1 linen 9x9 plain"


def enroll(name):
    """Signs in as staff on a new connection, and returns the line that signs the student in."""
    staff = Client()
    assert (reply := staff.ask(f"STAFF {STAFF_TOKEN}")) == "OK", reply
    return f"STUDENT {name} {staff.ask(f'ENROLL {name}').removeprefix('OK ')}"


def check_others_get_in_beside(request):
    crowd = [Client()]
    while crowd[-1].ask(request) == "OK":
        crowd.append(Client())
    assert Client().ask(enroll("bo")) == "OK"


def check_one_student_leaves_room():
    check_others_get_in_beside(enroll("ann"))


def check_strangers_leave_room():
    check_others_get_in_beside("PING")


def run_on_new_server(check):
    server = subprocess.Popen(
        [os.environ["PROGRAM"], "--listen", f"127.0.0.1:{PORT}", "--data", check.__name__],
        env={**os.environ, "STAFF_TOKENS": f"meg:{STAFF_TOKEN}"},
        stdout=subprocess.PIPE,
        preexec_fn=lambda: resource.setrlimit(resource.RLIMIT_NOFILE, (MAX_FILES, MAX_FILES)),
    )
    try:
        assert server.stdout.readline().startswith(b"listening on ")
        check()
        server.terminate()
        assert server.wait(20) == 0
    finally:
        server.kill()


if __name__ == "__main__":
    for check in [check_one_student_leaves_room, check_strangers_leave_room, check_eviction]:
        run_on_new_server(check)
