#!/usr/bin/env python3
"""Runs the built server, and checks what students hear while large projects are searched."""
import time

from full_size import Client, enroll, run, subscribe

QUILT = {f"p{n}": (91 + n % 10, 91 + n // 10, "free") for n in range(100)}

# A quilt almost fits a spotted remnant, so every order is tried. On a speckled one, that takes
# ten times as long. It does fit a wide one.
SPOTTED = "1000x1000 plain 20x20@250,250 20x20@500,500 20x20@750,750"
SPECKLED = "1000x1000 plain " + " ".join(f"1x1@{20 * n},{500 + 10 * (37 * n % 50)}" for n in range(50))
WIDE = "2000x1000 plain"


def publish(staff, name, cloth, count):
    return [staff.ask(f"PUBLISH {name}-{n} {cloth}")[1] for n in range(count)]


def sell(staff, numbers):
    for number in numbers:
        staff.ask(f"SELL {number}")


def read_through(client, start):
    """Returns the next lines, up to and including the first that begins with `start`."""
    lines = []
    while not (lines and lines[-1].startswith(start)):
        lines.append(client.read())
        assert lines[-1], "the connection was closed"
    return lines


def close(*clients):
    for client in clients:
        client.input.close()
        client.socket.close()


def a_sale_acknowledged_during_another_connections_search(staff):
    stock = publish(staff, "spotted", SPOTTED, 200)
    [wide] = publish(staff, "wide", WIDE, 1)
    laptop = enroll(staff, "eve")
    subscribe(laptop, "quilt", QUILT)
    assert laptop.ask(f"HOLD {wide}")[1] == "1"

    phone = Client(laptop.sign_in)
    read_through(phone, f"HELD {wide} ")
    staff.ask(f"SELL {wide} eve")
    read_through(laptop, f"SOLD {wide}")
    laptop.ask(f"ACK {wide}")
    news = phone.news()  # A quick search may have reached the offer first.
    assert [line for line in news if line.startswith("SOLD")] == news[-1:] == [f"SOLD {wide}"], news
    assert phone.ask(f"ACK {wide}") == ([], "")

    tablet = Client(laptop.sign_in)
    assert tablet.news() == []
    close(laptop, phone, tablet)
    sell(staff, stock)


def a_sale_to_a_holder_who_searches_on_ten_connections(staff):
    [wide] = publish(staff, "wide", WIDE, 1)
    laptop = enroll(staff, "ida")
    subscribe(laptop, "quilt", QUILT)
    assert laptop.ask(f"HOLD {wide}")[1] == "1"
    close(laptop)
    stock = publish(staff, "speckled", SPECKLED, 1999)

    devices = [Client(laptop.sign_in) for _ in range(10)]
    for device in devices:
        read_through(device, f"HELD {wide} ")
    time.sleep(2)
    staff.ask(f"SELL {wide} ida")
    sold_at = time.monotonic()
    for device in devices:
        read_through(device, f"SOLD {wide}")
    assert (delay := time.monotonic() - sold_at) < 2, delay

    sell(staff, stock)
    assert [device.news() for device in devices] == [[]] * 10
    close(*devices)


if __name__ == "__main__":
    run([
        a_sale_acknowledged_during_another_connections_search,
        a_sale_to_a_holder_who_searches_on_ten_connections,
    ])
