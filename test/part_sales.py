#!/usr/bin/env python3
"""Runs the built server, and sells part of each remnant in a full stock with the most flaws."""
from support.broker import Client, enroll, run_on_one_server, subscribe
from support.layout_checks import check_offers, numbers
from support.samples import MAX_REMNANTS, random_remnant, rng


def rest_of(remnant, cut):
    name, size, fabric_print, *flaw_words = remnant.split()
    width, length = numbers(size)
    words = [name, f"{width}x{length - cut}", fabric_print]
    for flaw_width, flaw_length, x, y in map(numbers, flaw_words):
        rows = [row - cut for row in range(y, y + flaw_length) if row >= cut]
        if rows:
            words.append(f"{flaw_width}x{len(rows)}@{x},{rows[0]}")
    return " ".join(words)


def a_part_of_every_remnant_in_a_full_stock(staff):
    remnants = [random_remnant(number) for number in range(MAX_REMNANTS)]
    stock = {staff.ask(f"PUBLISH {remnant}")[1]: remnant for remnant in remnants}
    student = Client(enroll(staff, "patcher"))
    projects = {"patch": {"top": (100, 100, "grain")}}
    lines = subscribe(student, "patch", projects["patch"]) + student.news()
    offers = check_offers(lines, projects, stock)

    rests = {}
    for number, remnant in stock.items():
        cut = rng.randint(1, 299)
        rests[staff.ask(f"SELLPART {number} {cut} patcher")[1]] = rest_of(remnant, cut)
    assert staff.ask("STOCK")[0] == [f"REMNANT {n} {remnant}" for n, remnant in rests.items()]

    news = student.news()
    sales = [line for line in news if line.startswith("SOLD ")]
    assert sorted(sales) == sorted(f"SOLD {number}" for _, number in offers)
    offer_lines = [line for line in news if not line.startswith("SOLD ")]
    assert len(check_offers(offer_lines, projects, rests)) > 100


if __name__ == "__main__":
    run_on_one_server([a_part_of_every_remnant_in_a_full_stock])
