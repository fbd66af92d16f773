#!/usr/bin/env python3
"""Runs the built server, and checks what happens to a student during their own long search."""
import socket
import time

from support.broker import PORT, Client, close, enroll, publish, run_on_one_server, sell, subscribe
from support.samples import (
    MAX_CONNECTIONS, MAX_FLAWS, QUILT, SPECKLED, SPOTTED, WIDE, start_a_long_search,
)


def a_sale_acknowledged_during_another_connections_search(staff):
    stock = publish(staff, "spotted", SPOTTED, 200)
    [wide] = publish(staff, "wide", WIDE, 1)
    laptop = Client(enroll(staff, "eve"))
    subscribe(laptop, "quilt", QUILT)
    assert laptop.ask(f"HOLD {wide}")[1] == "1"

    phone = Client(laptop.sign_in)
    phone.read_through(f"HELD {wide} ")
    staff.ask(f"SELL {wide} eve")
    laptop.read_through(f"SOLD {wide}")
    laptop.ask(f"ACK {wide}")
    news = phone.news()  # A quick search may have reached the offer first.
    assert [line for line in news if line.startswith("SOLD")] == news[-1:] == [f"SOLD {wide}"], news
    assert phone.ask(f"ACK {wide}") == ([], "")

    tablet = Client(laptop.sign_in)
    assert tablet.news() == []
    close(laptop, phone, tablet)
    sell(staff, stock)


def a_sale_to_a_holder_who_searches_on_ten_connections(staff):
    [wide] = publish(staff, "wide", WIDE, 1)
    laptop = Client(enroll(staff, "ida"))
    subscribe(laptop, "quilt", QUILT)
    assert laptop.ask(f"HOLD {wide}")[1] == "1"
    close(laptop)
    stock = publish(staff, "speckled", SPECKLED, 1999)

    devices = [Client(laptop.sign_in) for _ in range(10)]
    for device in devices:
        device.read_through(f"HELD {wide} ")
    time.sleep(2)
    staff.ask(f"SELL {wide} ida")
    sold_at = time.monotonic()
    for device in devices:
        device.read_through(f"SOLD {wide}")
    assert (delay := time.monotonic() - sold_at) < 2, delay

    sell(staff, stock)
    assert [device.news() for device in devices] == [[]] * 10
    close(*devices)


def a_holder_whose_searches_are_queued(staff):
    """Each connection hears in 2 seconds of a hold, and of its end however staff end it, though it
    waits longer for its turn to search."""
    endings = [
        ("RELEASE {} holder", "RELEASED {}"),
        ("SELL {} holder", "SOLD {}"),
        ("SELLPART {} 1 holder", "SOLD {}"),
    ]
    busy = Client(enroll(staff, "holder"))
    subscribe(busy, "mat", {"top": (2000, 9, "grain")})
    wides = publish(staff, "wide", "2000x9 plain", len(endings))
    held = []
    for number in wides:
        assert busy.ask(f"HOLD {number}")[1] == "1"
        held.append(busy.read())
    busy.ask("UNSUBSCRIBE mat")
    start_a_long_search(staff, busy, MAX_FLAWS)

    started = time.monotonic()
    devices = [Client(busy.sign_in) for _ in range(MAX_CONNECTIONS - 1)]
    assert all(device.read() == line for device in devices for line in held)
    assert time.monotonic() - started < 2

    for number, (request, news) in zip(wides, endings):
        staff.ask(request.format(number))
        started = time.monotonic()
        assert all(device.read() == news.format(number) for device in [busy] + devices)
        assert (delay := time.monotonic() - started) < 2, (request, delay)

    staff.ask("REISSUE holder")
    for line in staff.ask("STOCK")[0]:
        staff.ask(f"SELL {line.split()[1]}")


def sign_in_and_hang_up(sign_in, last_words):
    """Returns whether the student got in."""
    with socket.create_connection(("127.0.0.1", PORT), timeout=120) as connection:
        connection.sendall(f"{sign_in}\n".encode() + last_words)
        return connection.recv(3) == b"OK\n"


def a_student_who_keeps_hanging_up(staff):
    """Searches end for connections that have gone, but not for one that has only stopped sending."""
    patient = Client(enroll(staff, "restless"))
    stock = start_a_long_search(staff, patient, 20)
    patient.send("PING")
    patient.socket.shutdown(socket.SHUT_WR)

    # Each round needs the seats that the one before it took.
    for last_words in [b"", b"PING\n", b""]:
        deadline = time.monotonic() + 60
        for _ in range(MAX_CONNECTIONS - 1):
            while not sign_in_and_hang_up(patient.sign_in, last_words):
                assert time.monotonic() < deadline, "the student is locked out"
                time.sleep(0.1)

    sell(staff, stock)
    assert patient.input.read().lstrip("\n") == "OK\n"


if __name__ == "__main__":
    run_on_one_server([
        a_sale_acknowledged_during_another_connections_search,
        a_sale_to_a_holder_who_searches_on_ten_connections,
        a_holder_whose_searches_are_queued,
        a_student_who_keeps_hanging_up,
    ])
