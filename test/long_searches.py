#!/usr/bin/env python3
"""Runs the built server, and checks what students hear while large projects are searched."""
import time
from concurrent.futures import ThreadPoolExecutor, wait

from support.broker import Client, close, enroll, publish, run_on_one_server, sell, subscribe
from support.samples import QUILT, SPECKLED, SPOTTED, TOP, WIDE

QUILTER_COUNT = 30


def read_through(client, start):
    """Returns the next lines, up to and including the first that begins with `start`."""
    lines = []
    while not (lines and lines[-1].startswith(start)):
        lines.append(client.read())
        assert lines[-1], "the connection was closed"
    return lines


def enroll_and_leave(staff, name, pieces, project_count):
    """Returns the line that signs the student in."""
    student = Client(enroll(staff, name))
    for number in range(project_count):
        subscribe(student, f"project-{number}", pieces)
    close(student)
    return student.sign_in


def headings(lines):
    """Returns the project and the number of each offer."""
    return [tuple(line.split()[1:3]) for line in lines if line.startswith("OFFER ")]


def a_sale_acknowledged_during_another_connections_search(staff):
    stock = publish(staff, "spotted", SPOTTED, 200)
    [wide] = publish(staff, "wide", WIDE, 1)
    laptop = Client(enroll(staff, "eve"))
    subscribe(laptop, "quilt", QUILT)
    assert laptop.ask(f"HOLD {wide}")[1] == "1"

    phone = Client(laptop.sign_in)
    read_through(phone, f"HELD {wide} ")
    staff.ask(f"SELL {wide} eve")
    read_through(laptop, f"SOLD {wide}")
    laptop.ask(f"ACK {wide}")
    news = phone.news()  # A quick search may have reached the offer first.
    assert [line for line in news if line.startswith("SOLD")] == news[-1:] == [f"SOLD {wide}"], news
    assert phone.ask(f"ACK {wide}") == ([], "")

    tablet = Client(laptop.sign_in)
    assert tablet.news() == []
    close(laptop, phone, tablet)
    sell(staff, stock)


def a_sale_to_a_holder_who_searches_on_ten_connections(staff):
    [wide] = publish(staff, "wide", WIDE, 1)
    laptop = Client(enroll(staff, "ida"))
    subscribe(laptop, "quilt", QUILT)
    assert laptop.ask(f"HOLD {wide}")[1] == "1"
    close(laptop)
    stock = publish(staff, "speckled", SPECKLED, 1999)

    devices = [Client(laptop.sign_in) for _ in range(10)]
    for device in devices:
        read_through(device, f"HELD {wide} ")
    time.sleep(2)
    staff.ask(f"SELL {wide} ida")
    sold_at = time.monotonic()
    for device in devices:
        read_through(device, f"SOLD {wide}")
    assert (delay := time.monotonic() - sold_at) < 2, delay

    sell(staff, stock)
    assert [device.news() for device in devices] == [[]] * 10
    close(*devices)


def a_turn_in_line_beside_a_class_of_quilters(staff):
    fay = enroll_and_leave(staff, "fay", TOP, 3)
    gus = enroll_and_leave(staff, "gus", TOP, 1)
    quilters = [enroll_and_leave(staff, f"quilter-{n}", QUILT, 3) for n in range(QUILTER_COUNT)]
    stock = publish(staff, "spotted", SPOTTED, 2000)
    wanted = stock[2]
    gus = Client(gus)
    assert len(headings(gus.news())) == 2000

    quilters = [Client(sign_in) for sign_in in quilters]
    time.sleep(0.5)
    fay = Client(fay)
    with ThreadPoolExecutor() as pool:
        asked = pool.submit(fay.ask, f"HOLD {wanted}")
        wait([asked], timeout=10)
        assert gus.ask(f"HOLD {wanted}")[1] == "2"
    lines, place = asked.result()
    assert len(set(headings(lines))) == len(headings(lines)) == 6000 and place == "1"
    close(fay)

    # A student who is already connected gets an offer as promptly.
    sell(staff, stock[:1])
    [wide] = publish(staff, "wide", WIDE, 1)
    published_at = time.monotonic()
    read_through(gus, f"OFFER project-0 {wide} ")
    assert (delay := time.monotonic() - published_at) < 10, delay
    close(gus)

    sell(staff, [number for number in stock[1:] if number != wanted])
    for quilter in quilters:
        assert headings(quilter.news()) == [(f"project-{n}", wide) for n in range(3)]
    close(*quilters)
    staff.ask(f"SELL {wanted} fay")
    sell(staff, [wide])


def check_shares(staff, prefix, cloths):
    """Beside the slowest searches, a sign-in takes no longer than if each student had the machine
    in turn, give or take a few seconds for the remnants that were already being tried."""
    kinds = {
        "one-piece": TOP,
        "ten-pieces": {f"p{n}": (150 + 9 * n, 200 - 7 * n, "free") for n in range(10)},
        "fits-easily": {f"p{n}": (9, 9, "free") for n in range(100)},
        "far-too-large": {f"p{n}": (900, 900, "free") for n in range(100)},
    }
    sign_ins = [enroll_and_leave(staff, f"{prefix}-{name}", pieces, 2) for name, pieces in kinds.items()]
    quilters = [enroll_and_leave(staff, f"{prefix}-{n}", QUILT, 20) for n in range(QUILTER_COUNT)]
    stock = [staff.ask(f"PUBLISH r{n} {cloth}")[1] for n, cloth in enumerate(cloths)]

    def search(sign_in):
        started = time.monotonic()
        student = Client(sign_in)
        news = student.news()
        close(student)
        return news, time.monotonic() - started

    alone = [search(sign_in) for sign_in in sign_ins]
    quilters = [Client(sign_in) for sign_in in quilters]
    for name, sign_in, (news_alone, seconds_alone) in zip(kinds, sign_ins, alone):
        news, seconds = search(sign_in)
        assert news == news_alone
        assert seconds < seconds_alone * (QUILTER_COUNT + 1) + 5, (name, seconds_alone, seconds)

    close(*quilters)
    sell(staff, stock)


def a_share_for_each_kind_of_project(staff):
    check_shares(staff, "even", [SPECKLED] * 400)


def a_share_when_slow_remnants_follow_quick_ones(staff):
    check_shares(staff, "uneven", (["90x90 plain"] * 96 + [SPECKLED] * 16) * 8)


if __name__ == "__main__":
    run_on_one_server([
        a_sale_acknowledged_during_another_connections_search,
        a_sale_to_a_holder_who_searches_on_ten_connections,
        a_turn_in_line_beside_a_class_of_quilters,
        a_share_for_each_kind_of_project,
        a_share_when_slow_remnants_follow_quick_ones,
    ])
