#!/usr/bin/env python3
"""Runs the built server, and checks that other students are served beside long searches."""
import time
from concurrent.futures import ThreadPoolExecutor, wait

from support.broker import Client, close, enroll, publish, run_on_one_server, sell, subscribe
from support.samples import (
    MAX_CONNECTIONS, MAX_FLAWS, QUILT, SPECKLED, SPOTTED, TOP, WIDE, start_a_long_search,
)

QUILTER_COUNT = 30


def enroll_and_leave(staff, name, pieces, project_count):
    """Returns the line that signs the student in."""
    student = Client(enroll(staff, name))
    for number in range(project_count):
        subscribe(student, f"project-{number}", pieces)
    close(student)
    return student.sign_in


def headings(lines):
    """Returns the project and the number of each offer."""
    return [tuple(line.split()[1:3]) for line in lines if line.startswith("OFFER ")]


def check_shares(staff, prefix, cloths):
    """Beside the slowest searches, a sign-in takes no longer than if each student had the machine
    in turn, give or take a few seconds for the remnants that were already being tried."""
    kinds = {
        "one-piece": TOP,
        "ten-pieces": {f"p{n}": (150 + 9 * n, 200 - 7 * n, "free") for n in range(10)},
        "fits-easily": {f"p{n}": (9, 9, "free") for n in range(100)},
        "far-too-large": {f"p{n}": (900, 900, "free") for n in range(100)},
    }
    sign_ins = [enroll_and_leave(staff, f"{prefix}-{name}", pieces, 2) for name, pieces in kinds.items()]
    quilters = [enroll_and_leave(staff, f"{prefix}-{n}", QUILT, 20) for n in range(QUILTER_COUNT)]
    stock = [staff.ask(f"PUBLISH r{n} {cloth}")[1] for n, cloth in enumerate(cloths)]

    def search(sign_in):
        started = time.monotonic()
        student = Client(sign_in)
        news = student.news()
        close(student)
        return news, time.monotonic() - started

    alone = [search(sign_in) for sign_in in sign_ins]
    quilters = [Client(sign_in) for sign_in in quilters]
    for name, sign_in, (news_alone, seconds_alone) in zip(kinds, sign_ins, alone):
        news, seconds = search(sign_in)
        assert news == news_alone
        assert seconds < seconds_alone * (QUILTER_COUNT + 1) + 5, (name, seconds_alone, seconds)

    close(*quilters)
    sell(staff, stock)


def a_busy_student_on_many_connections(staff):
    """Ann waits no longer for her offers than if the busy student had one connection."""
    ann, busy = Client(enroll(staff, "ann")), Client(enroll(staff, "busy"))
    subscribe(ann, "mat", {"top": (9, 9, "grain")})
    stock = start_a_long_search(staff, busy, MAX_FLAWS)
    assert ann.news().count("END") == len(stock)

    def seconds_to_sign_in():
        started = time.monotonic()
        assert Client(ann.sign_in).news().count("END") == len(stock)
        return time.monotonic() - started

    beside_one = seconds_to_sign_in()
    devices = [busy] + [Client(busy.sign_in) for _ in range(MAX_CONNECTIONS - 1)]
    beside_many = seconds_to_sign_in()
    assert beside_many < 3 * beside_one + 2, (beside_one, beside_many)

    staff.ask("REISSUE busy")
    assert all(device.read() == "BYE bad_token" for device in devices)
    ann.ask("UNSUBSCRIBE mat")
    sell(staff, stock)


def a_turn_in_line_beside_a_class_of_quilters(staff):
    fay = enroll_and_leave(staff, "fay", TOP, 3)
    gus = enroll_and_leave(staff, "gus", TOP, 1)
    quilters = [enroll_and_leave(staff, f"quilter-{n}", QUILT, 3) for n in range(QUILTER_COUNT)]
    stock = publish(staff, "spotted", SPOTTED, 2000)
    wanted = stock[2]
    gus = Client(gus)
    assert len(headings(gus.news())) == 2000

    quilters = [Client(sign_in) for sign_in in quilters]
    time.sleep(0.5)
    fay = Client(fay)
    with ThreadPoolExecutor() as pool:
        asked = pool.submit(fay.ask, f"HOLD {wanted}")
        wait([asked], timeout=10)
        assert gus.ask(f"HOLD {wanted}")[1] == "2"
    lines, place = asked.result()
    assert len(set(headings(lines))) == len(headings(lines)) == 6000 and place == "1"
    close(fay)

    # A student who is already connected gets an offer as promptly.
    sell(staff, stock[:1])
    [wide] = publish(staff, "wide", WIDE, 1)
    published_at = time.monotonic()
    gus.read_through(f"OFFER project-0 {wide} ")
    assert (delay := time.monotonic() - published_at) < 10, delay
    close(gus)

    sell(staff, [number for number in stock[1:] if number != wanted])
    for quilter in quilters:
        assert headings(quilter.news()) == [(f"project-{n}", wide) for n in range(3)]
    close(*quilters)
    staff.ask(f"SELL {wanted} fay")
    sell(staff, [wide])


def a_share_for_each_kind_of_project(staff):
    check_shares(staff, "even", [SPECKLED] * 400)


def a_share_when_slow_remnants_follow_quick_ones(staff):
    check_shares(staff, "uneven", (["90x90 plain"] * 96 + [SPECKLED] * 16) * 8)


if __name__ == "__main__":
    run_on_one_server([
        a_busy_student_on_many_connections,
        a_turn_in_line_beside_a_class_of_quilters,
        a_share_for_each_kind_of_project,
        a_share_when_slow_remnants_follow_quick_ones,
    ])
