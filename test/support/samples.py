"""Projects and cloth. A project maps each piece's name to its width, length and grain."""
import random

from .broker import publish, subscribe

MAX_REMNANTS, MAX_FLAWS, MAX_PIECES = 2000, 50, 100
MAX_CONNECTIONS = 20  # for one student

rng = random.Random(1)


def speckled(flaw_count):
    flaws = " ".join(f"1x1@{20 * n},{500 + 10 * (37 * n % 50)}" for n in range(flaw_count))
    return f"1000x1000 plain {flaws}"


TOP = {"top": (300, 200, "grain")}
QUILT = {f"p{n}": (91 + n % 10, 91 + n // 10, "free") for n in range(MAX_PIECES)}

# Each of a quilt's pieces fits a spotted remnant and so does their area, but they never all do, so
# every order is tried. On a speckled one, that takes ten times as long. It does fit a wide one.
SPOTTED = "1000x1000 plain 20x20@250,250 20x20@500,500 20x20@750,750"
SPECKLED = speckled(MAX_FLAWS)
WIDE = "2000x1000 plain"


def random_remnant(number):
    width, length = rng.randint(500, 1500), rng.randint(300, 1500)
    flaws = " ".join(
        f"5x5@{rng.randint(0, width - 5)},{rng.randint(0, length - 5)}" for _ in range(MAX_FLAWS)
    )
    return f"{number:040} {width}x{length} {rng.choice(['plain', 'one-way'])} {flaws}"


def random_pieces(longest):
    return {
        f"{number:040}": (
            rng.randint(20, longest),
            rng.randint(20, longest),
            rng.choice(["grain", "free"]),
        )
        for number in range(MAX_PIECES)
    }


def start_a_long_search(staff, student, flaw_count):
    """It finds nothing, and each flaw slows it down. Returns the numbers of its remnants."""
    for project in range(20):
        subscribe(student, f"quilt-{project}", QUILT)
    return publish(staff, "speckled", speckled(flaw_count), 800)
