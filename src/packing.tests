import random
import ./samples { free, on_grain, one_way, plain, rect_at }

test "pieces may share an edge, and use every millimeter" {
  cuts = lay_out([on_grain(40, 50), on_grain(60, 50)], plain(100, 50)) else panic("no layout")
  expect cuts.map(cut => cut.place) == [rect_at(0, 0, 60, 50), rect_at(60, 0, 40, 50)]
}

test "only a free piece on plain cloth is turned to fit" {
  cuts = lay_out([free(10, 80)], plain(80, 10)) else panic("no layout")
  expect cuts == [Cut { piece: free(10, 80), place: rect_at(0, 0, 80, 10), is_turned: true }]
  expect lay_out([on_grain(10, 80)], plain(80, 10)) is none
  expect lay_out([free(10, 80)], one_way(80, 10)) is none
}

test "a piece can't share even an edge or a corner with a flaw" {
  expect lay_out([free(10, 10)], plain(12, 10, [rect_at(11, 4, 1, 1)])) is not none
  expect lay_out([free(10, 10)], plain(12, 10, [rect_at(10, 4, 1, 1)])) is none
  expect lay_out([free(10, 10)], plain(11, 11, [rect_at(10, 10, 1, 1)])) is none
}

test "four pieces wheel around a flaw in the middle" {
  pieces = [on_grain(60, 40), on_grain(40, 60), on_grain(60, 40), on_grain(40, 60)]
  expect lay_out(pieces, plain(100, 100, [rect_at(41, 41, 18, 18)])) is not none
}

test "another order is tried when the largest piece first doesn't work" {
  pieces = [on_grain(50, 50), on_grain(50, 50), on_grain(20, 100)]
  cloth = plain(100, 100)
  expect place_in_order(pieces, cloth, FreeSpace(cloth), :topmost, :when_needed) is none
  cuts = lay_out(pieces, cloth) else panic("no layout")
  expect cuts[0].piece == on_grain(20, 100)
}

test "the smaller piece is tried first too, however the pieces are listed" {
  (body, pocket) = (on_grain(800, 600), on_grain(600, 300))
  cloth = plain(1_000, 1_000, [rect_at(245, 245, 10, 10)])
  expect lay_out(each([pocket, body], [body, pocket]), cloth) is not none
}

test "the largest piece fits the largest cloth" {
  expect lay_out([free(100_000, 100_000)], plain(100_000, 100_000)) is not none
}

// Cuts a square meter into pieces at random, so they're known to fit on it with nothing to spare.
fn cut_up_square(edit rng: random.Rng, count: Int) -> List<Piece> {
  var pieces: List<Piece> = [on_grain(1_000, 1_000)]
  while pieces.size < count {
    whole = pieces.remove(pieces.find_max_by(piece => area(piece)) else panic("no pieces"))
    percent = 20 + rng.below(61)
    if rng.below(2) == 0 {
      width = whole.width * percent / 100
      pieces += [on_grain(width, whole.length), on_grain(whole.width - width, whole.length)]
    } else {
      length = whole.length * percent / 100
      pieces += [on_grain(whole.width, length), on_grain(whole.width, whole.length - length)]
    }
  }

  rng.shuffle(edit pieces)
  pieces.map(piece => if rng.below(3) == 0 { free(piece.length, piece.width) } else { piece })
}

test "a square that's cut in four is put back together" {
  var rng = random.new(each(0..100))
  expect lay_out(cut_up_square(edit rng, 4), plain(1_000, 1_000)) is not none
}

test "larger projects are laid out when they need three quarters of the cloth" {
  var rng = random.new(each(0..100))
  expect lay_out(cut_up_square(edit rng, each(6, 10, 20, 50)), plain(1_150, 1_150)) is not none
}

// ## How many real fits are found on cloth with flaws or a one-way print

data Job { pieces: List<Piece>, cloth: Cloth }

// The distance between two rectangles, which is negative if they overlap.
fn gap(a: Rect, b: Rect) -> Int {
  max(max(a.left - b.right, b.left - a.right), max(a.top - b.bottom, b.top - a.bottom))
}

// Tries every position and turn of every piece. It shares no code with the packer.
fn really_fits(pieces: [Piece], cloth: Cloth, taken: [Rect]) -> Bool {
  piece = pieces.first() else return true
  var sizes: List<(Length, Length)> = [(piece.width, piece.length)]
  if not (piece.follows_grain or cloth.is_one_way) { sizes.push((piece.length, piece.width)) }
  for (width, length) in sizes {
    for left in 0..=cloth.width - width {
      for top in 0..=cloth.length - length {
        place = rect_at(left, top, width, length)
        if cloth.flaws.any(flaw => gap(place, flaw) <= 0) { continue }
        if taken.any(other => gap(place, other) < 0) { continue }
        if really_fits(pieces[1..], cloth, taken + [place]) { return true }
      }
    }
  }

  false
}

// Draws a job that's small enough for `really_fits`, and may or may not have a layout.
fn tiny_job(edit rng: random.Rng, piece_count: Int, flaw_count: Int, is_one_way: Bool) -> Job {
  (width, length) = (6 + rng.below(5), 6 + rng.below(5))
  flaws = List.filled_by(flaw_count, _ => rect_at(rng.below(width), rng.below(length), 1, 1))
  pieces = List.filled_by(piece_count, _ => {
    Piece { ..free(2 + rng.below(4), 2 + rng.below(4)), follows_grain: rng.below(2) == 0 }
  })

  Job { pieces, cloth: Cloth { width, length, is_one_way, flaws } }
}

test "at least 95% of the layouts that an exhaustive search finds are found, and no others" {
  (piece_count, flaw_count, is_one_way) = (each(2..=4), each(0..=2), each(false, true))
  var rng = random.new(1), real_count = 0, found_count = 0
  for _ in 0..500 {
    job = tiny_job(edit rng, piece_count, flaw_count, is_one_way)
    is_real = really_fits(job.pieces, job.cloth, [])
    is_found = lay_out(job.pieces, job.cloth) is not none
    expect is_real or not is_found
    if is_real { real_count += 1 }
    if is_found { found_count += 1 }
  }

  expect 100 <= real_count < 500
  expect found_count * 100 >= real_count * 95
}

// Divides a rectangle at random.
fn plots(edit rng: random.Rng, whole: Rect, count: Int) -> List<Rect> {
  var parts: List<Rect> = [whole]
  while parts.size < count {
    part = parts.remove(parts.find_max_by(each => each.area()) else panic("no parts"))
    percent = 20 + rng.below(61)
    if rng.below(2) == 0 {
      x = part.left + part.width() * percent / 100
      parts += [Rect { ..part, right: x }, Rect { ..part, left: x }]
    } else {
      y = part.top + part.length() * percent / 100
      parts += [Rect { ..part, bottom: y }, Rect { ..part, top: y }]
    }
  }

  parts
}

// Draws a layout first, and then scatters flaws on the cloth that it leaves, so the job is known to
// fit. Each piece takes `percent` of its plot's width and length.
fn planted_job(
  edit rng: random.Rng,
  piece_count: Int,
  flaw_count: Int,
  percent: Int,
  is_one_way: Bool,
) -> Job {
  places = plots(edit rng, rect_at(0, 0, 1_000, 1_000), piece_count).map(plot => {
    (width, length) = (plot.width() * percent / 100, plot.length() * percent / 100)
    left = plot.left + rng.below(plot.width() - width + 1)
    rect_at(left, plot.top + rng.below(plot.length() - length + 1), width, length)
  })

  var flaws = List<Rect>()
  while flaws.size < flaw_count {
    flaw = rect_at(rng.below(996), rng.below(996), 5, 5)
    if places.all(place => gap(place, flaw) > 0) { flaws.push(flaw) }
  }

  var pieces = places.map(place => {
    if rng.below(3) != 0 { return on_grain(place.width(), place.length()) }
    if is_one_way {
      free(place.width(), place.length())
    } else {
      free(place.length(), place.width())
    }
  })

  rng.shuffle(edit pieces)
  Job { pieces, cloth: Cloth { width: 1_000, length: 1_000, is_one_way, flaws } }
}

fn found_of_100(piece_count: Int, flaw_count: Int, percent: Int, is_one_way: Bool) -> Int {
  var rng = random.new(1)
  jobs =
    List.filled_by(100, _ => planted_job(edit rng, piece_count, flaw_count, percent, is_one_way))
  jobs.count(job => lay_out(job.pieces, job.cloth) is not none)
}

const piece_counts = [3, 6, 10, 20]

// How many of 100 planted jobs the packer lays out today, for each of `piece_counts`. These are
// floors, so raise them, and README.md's table, when it gets better.
table Trial           | percent: Int | flaw_count: Int | on_plain: [Int; 4]   | on_one_way: [Int; 4] {
  loose_with_10_flaws | 71           | 10              | [100, 100, 100, 100] | [100, 100, 100, 100]
  loose_with_50_flaws | 71           | 50              | [100, 93, 98, 100]   | [100, 95, 92, 100]
  snug_with_no_flaws  | 87           | 0               | [100, 100, 100, 100] | [100, 100, 100, 100]
  snug_with_3_flaws   | 87           | 3               | [100, 99, 99, 100]   | [100, 100, 98, 100]
  snug_with_10_flaws  | 87           | 10              | [100, 87, 72, 100]   | [100, 88, 69, 91]
  snug_with_50_flaws  | 87           | 50              | [99, 94, 32, 0]      | [99, 96, 39, 0]
  tight_with_no_flaws | 95           | 0               | [100, 98, 71, 21]    | [100, 100, 88, 21]
  tight_with_3_flaws  | 95           | 3               | [99, 88, 38, 3]      | [99, 91, 48, 8]
}

test "no fewer planted layouts are found than before" {
  (trial, is_one_way) = (each(Trial.all), each(false, true))
  floors = if is_one_way { trial.on_one_way } else { trial.on_plain }
  for at, piece_count in piece_counts {
    expect found_of_100(piece_count, trial.flaw_count, trial.percent, is_one_way) >= floors[at]
  }
}
