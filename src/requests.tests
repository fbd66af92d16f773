test "a remnant has a size, a print and flaws" {
  flaw = Rect { left: 880, top: 5, right: 900, bottom: 35 }
  cloth = Cloth { width: 900, length: 1200, is_one_way: true, flaws: [flaw] }
  expect parse("PUBLISH owls 900x1200 one-way 20x30@880,5")
    == :for_staff(:publish(Remnant { name: "owls", cloth }))
}

test "a size is two whole numbers in range" {
  size =
    each("0x5", "5x0", "-1x5", "100001x5", "5", "5x", "5x5x5", "1.5x5", "99999999999999999999x5")
  expect parse("PUBLISH linen {size} plain") fails Rejection.bad_size
}

test "a flaw has to lie on the remnant" {
  flaw =
    each("2x2@9,0", "2x2@0,19", "11x1@0,0", "2x2@-1,0", "2x2", "2x2@1", "1x1@9223372036854775807,0")
  expect parse("PUBLISH linen 10x20 plain {flaw}") fails Rejection.bad_flaw
}

test "a remnant may have 50 flaws" {
  _ = parse("PUBLISH linen 9x9 plain{" 1x1@0,0".repeat(50)}")
  expect parse("PUBLISH linen 9x9 plain{" 1x1@0,0".repeat(51)}") fails Rejection.too_many_flaws
}

test "a project lists its pieces, and says of each whether it follows the grain" {
  pieces: List<Piece> = [
    Piece { name: "body", width: 400, length: 450, follows_grain: true },
    Piece { name: "strap", width: 80, length: 600, follows_grain: false },
  ]
  expect parse("SUBSCRIBE tote body:400x450:grain strap:80x600:free")
    == :for_student(:subscribe("tote", pieces))
  expect parse("SUBSCRIBE tote body:400x450") fails Rejection.bad_piece
  expect parse("SUBSCRIBE tote body:400x450:bias") fails Rejection.bad_piece
}

test "a project has 1 to 100 pieces" {
  expect parse("SUBSCRIBE quilt") fails Rejection.arguments
  _ = parse("SUBSCRIBE quilt{" patch:9x9:free".repeat(100)}")
  expect parse("SUBSCRIBE quilt{" patch:9x9:free".repeat(101)}") fails Rejection.too_many_pieces
}

expect parse("PUBLISH Linen 9x9 plain") fails Rejection.bad_name
expect parse("PUBLISH linen 9x9 oneway") fails Rejection.bad_print
expect parse("PUBLISH linen 9x9") fails Rejection.arguments
expect parse([0xff]) fails Rejection.unknown
expect parse("PUBLISH linen 9x9 plain 2x2@0,-1") fails Rejection.bad_flaw
expect parse("SELL linen") fails Rejection.no_remnant
expect parse("SELL 1 Ann") fails Rejection.bad_name

expect parse(
  each("HOLD", "HOLD 1 ann", "HOLDS 1", "RELEASE", "RELEASE 1 ann bo", "SELL 1 ann bo")
) fails Rejection.arguments

test "HOLDS is a student's command from a student, and staff's from anyone else" {
  expect parse("HOLDS", is_from_student: true) == :for_student(:list_holds)
  expect parse("HOLDS", is_from_student: false) == :for_staff(:list_holds)
}

test "a part sale has a number and a length, and may have a buyer" {
  expect parse("SELLPART 7 1") == :for_staff(:sell_part(7, 1, none))
  expect parse("SELLPART 7 100000 ann") == :for_staff(:sell_part(7, 100_000, "ann"))
  expect parse(each("SELLPART", "SELLPART 7", "SELLPART 7 1 ann bo")) fails Rejection.arguments
}

test "a part sale is refused for its length, then its number, and then its buyer" {
  length = each("0", "-1", "+1", "1.5", "100001", "9x9", "ann", "99999999999999999999")
  expect parse(
    "SELLPART {each("7", "linen")} {length} {each("", "ann", "Ann")}"
  ) fails Rejection.bad_length
  expect parse("SELLPART linen 1 Ann") fails Rejection.no_remnant
  expect parse("SELLPART 7 1 Ann") fails Rejection.bad_name
}
