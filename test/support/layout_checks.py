"""Judges offers as they arrive on the wire, with none of the server's code."""
import itertools
import re


def numbers(word):
    return tuple(int(number) for number in re.split("[x@,]", word))


def gap(first, second):
    """The distance between two rectangles, which is negative if they overlap."""
    width, length, x, y = first
    other_width, other_length, other_x, other_y = second
    across = max(other_x - x - width, x - other_x - other_width)
    along = max(other_y - y - length, y - other_y - other_length)
    return max(across, along)


def check_layout(cut_lines, pieces, remnant):
    _, size, fabric_print, *flaw_words = remnant.split()
    cloth_width, cloth_length = numbers(size)
    flaws = [numbers(word) for word in flaw_words]
    assert sorted(line.split()[1] for line in cut_lines) == sorted(pieces)

    places = []
    for line in cut_lines:
        _, name, place_word, direction = line.split()
        width, length, x, y = place = numbers(place_word)
        if direction == "turned":
            assert pieces[name] == (length, width, "free") and fabric_print == "plain", line
        else:
            assert direction == "straight" and pieces[name][:2] == (width, length), line
        assert 0 <= x <= cloth_width - width and 0 <= y <= cloth_length - length, line
        assert all(gap(place, flaw) > 0 for flaw in flaws), line
        assert all(gap(place, other) >= 0 for other in places), line
        places.append(place)


def check_offers(lines, projects, stock):
    """Returns the project and the remnant of each offer."""
    offers = []
    lines = iter(lines)
    for header in lines:
        word, project, number, remnant = header.split(" ", 3)
        assert word == "OFFER" and remnant == stock[number], header
        cut_lines = list(itertools.takewhile(lambda line: line != "END", lines))
        check_layout(cut_lines, projects[project], remnant)
        offers.append((project, number))
    assert len(set(offers)) == len(offers)
    return offers
