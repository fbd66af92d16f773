"""Starts the built server, and talks to it. The scripts are given PROGRAM and PORT."""
import contextlib
import os
import resource
import socket
import subprocess
import time

PORT = int(os.environ["PORT"])
STAFF_TOKEN = "a-token-for-the-staff-in-tests"
STAFF_SIGN_IN = f"STAFF {STAFF_TOKEN}"


@contextlib.contextmanager
def running_server(*options, max_files=None, ends_with_kill=False):
    """Afterwards, the server has to stop cleanly, unless it's to be killed."""

    def limit_files():
        resource.setrlimit(resource.RLIMIT_NOFILE, (max_files, max_files))

    server = subprocess.Popen(
        [os.environ["PROGRAM"], "--listen", f"127.0.0.1:{PORT}", *options],
        env={**os.environ, "STAFF_TOKENS": f"meg:{STAFF_TOKEN}"},
        stdout=subprocess.PIPE,
        preexec_fn=limit_files if max_files else None,
    )
    try:
        assert server.stdout.readline().startswith(b"listening on ")
        yield
        if not ends_with_kill:
            server.terminate()
            assert server.wait(20) == 0
    finally:
        server.kill()
        server.wait()


def run_case(case, *arguments):
    started = time.monotonic()
    case(*arguments)
    print(f"{case.__name__}: {time.monotonic() - started:.1f} s")


def run_on_one_server(cases):
    """Each case is given a staff connection, and leaves nothing for sale if another follows it."""
    with running_server():
        staff = Client(STAFF_SIGN_IN)
        for case in cases:
            run_case(case, staff)


class Client:
    """A connection, which signs in if it's given a line to do that with."""

    def __init__(self, sign_in=None, timeout=120):
        self.socket = socket.create_connection(("127.0.0.1", PORT), timeout=timeout)
        self.input = self.socket.makefile()
        self.sign_in = sign_in
        if sign_in:
            assert (reply := self.exchange(sign_in)) == "OK", reply

    def send(self, request):
        self.socket.sendall(f"{request}\n".encode())

    def read(self):
        return self.input.readline().rstrip("\n")

    def read_through(self, start):
        """Reads up to and including the next line that begins with `start`."""
        while not (line := self.read()).startswith(start):
            assert line, "the connection was closed"

    def exchange(self, request):
        """Returns the next line, whatever it is."""
        self.send(request)
        return self.read()

    def ask(self, request):
        """Returns the lines that come before the reply, and what follows its OK."""
        self.send(request)
        lines = []
        while not (line := self.read()).startswith("OK"):
            assert line and not line.startswith(("ERR", "BYE")), (request, line)
            lines.append(line)
        return lines, line[3:]

    def news(self):
        return self.ask("PING")[0]


def close(*clients):
    for client in clients:
        client.input.close()
        client.socket.close()


def enroll(staff, name):
    """Returns the line that signs the student in."""
    return f"STUDENT {name} {staff.ask(f'ENROLL {name}')[1]}"


def reissue(staff, name):
    """Returns the line that signs the student in with their new token."""
    return f"STUDENT {name} {staff.ask(f'REISSUE {name}')[1]}"


def subscribe(student, project, pieces):
    """Returns the news that came before the reply."""
    words = (f"{name}:{width}x{length}:{grain}" for name, (width, length, grain) in pieces.items())
    return student.ask(f"SUBSCRIBE {project} {' '.join(words)}")[0]


def publish(staff, name, cloth, count):
    """Publishes copies of a cloth, and returns their numbers."""
    return [staff.ask(f"PUBLISH {name}-{n} {cloth}")[1] for n in range(count)]


def sell(staff, numbers):
    for number in numbers:
        staff.ask(f"SELL {number}")
