#!/usr/bin/env python3
"""Runs the built server at its limits, and checks each layout as it arrives on the wire.

The argument is how many of the largest projects to try on a full stock. That's 3 by default, and
slow/all_limits.sh passes the limit of 20.
"""
import sys

from support.broker import STAFF_SIGN_IN, Client, enroll, run_case, running_server, sell, subscribe
from support.layout_checks import check_offers
from support.samples import MAX_PIECES, MAX_REMNANTS, random_pieces, random_remnant

CLASS_SIZE = 300


def the_longest_request(staff):
    student = Client(enroll(staff, "sailmaker"))
    project = "s" * 40
    projects = {project: {f"{n:040}": (10_000, 10_000, "grain") for n in range(MAX_PIECES)}}
    subscribe(student, project, projects[project])
    remnant = "canvas 100000x100000 one-way"
    number = staff.ask(f"PUBLISH {remnant}")[1]
    assert check_offers(student.news(), projects, {number: remnant}) == [(project, number)]
    student.ask(f"UNSUBSCRIBE {project}")
    staff.ask(f"SELL {number}")


def a_large_class(staff):
    students = [Client(enroll(staff, f"student-{number}")) for number in range(CLASS_SIZE)]
    projects = {"tote": {"body": (400, 900, "grain"), "strap": (600, 80, "free")}}
    for student in students:
        subscribe(student, "tote", projects["tote"])
    remnant = "linen 500x1000 plain 5x5@10,10"
    number = staff.ask(f"PUBLISH {remnant}")[1]
    for student in students:
        assert check_offers(student.news(), projects, {number: remnant}) == [("tote", number)]
    staff.ask(f"SELL {number}")
    for student in students:
        assert student.news() == [f"SOLD {number}"]


def the_largest_projects_on_a_full_stock(staff, project_count):
    remnants = [random_remnant(number) for number in range(MAX_REMNANTS)]
    stock = {staff.ask(f"PUBLISH {remnant}")[1]: remnant for remnant in remnants}
    assert staff.ask("STOCK")[0] == [f"REMNANT {n} {remnant}" for n, remnant in stock.items()]

    student = Client(enroll(staff, "quilter"))
    projects = {f"quilt-{n}": random_pieces(180 + 3 * n) for n in range(project_count)}
    lines = []
    for project, pieces in projects.items():
        lines += subscribe(student, project, pieces)
    offers = check_offers(lines + student.news(), projects, stock)
    assert len(offers) > 100

    sell(staff, stock)
    assert sorted(student.news()) == sorted({f"SOLD {number}" for _, number in offers})


def main(project_count):
    with running_server():
        staff = Client(STAFF_SIGN_IN)
        run_case(the_longest_request, staff)
        run_case(a_large_class, staff)
        run_case(the_largest_projects_on_a_full_stock, staff, project_count)


if __name__ == "__main__":
    main(int(sys.argv[1]) if len(sys.argv) > 1 else 3)
