// Parses a line into a request. README.md describes the protocol.
import ./geometry { Length, Rect }
import ./name { Name }
import ./notation {
  means_cloth, means_number, means_piece, means_pieces, means_publish, means_rect, means_size,
  means_subscribe,
}
import ./rejection { Rejection }
import ./sewing { Cloth, Piece }
import ./stock { Remnant, RemnantId }

const max_flaws = 50
const max_pieces = 100

pub type Request =
  | ping
  | sign_in(Credentials)
  | for_staff(StaffCommand)
  | for_student(StudentCommand)

pub type Credentials = staff(token: Text) | student(name: Name, token: Text)

pub type StaffCommand =
  | publish(Remnant)
  | sell(id: RemnantId, buyer: Name?)
  | sell_part(id: RemnantId, length: Length, buyer: Name?)
  | release_hold(id: RemnantId, holder: Name)
  | list_stock
  | list_holds
  | enroll(Name)
  | reissue(Name)

pub type StudentCommand =
  | subscribe(project: Name, pieces: List<Piece>)
  | unsubscribe(project: Name)
  | list_projects
  | acknowledge_sale(RemnantId)
  | hold(RemnantId)
  | leave_line(RemnantId)
  | list_holds

// Staff and students both write HOLDS, so only the sender tells which command it is.
pub fn parse(line: [u8], is_from_student: Bool = false) -> Request {
  spec typed = line.word_list()

  // A remnant or a project is just what was typed.
  claim if succeeds and result is :for_staff(:publish(remnant)) { means_publish(typed, remnant) }

  claim if succeeds and result is :for_student(:subscribe(name, pieces)) {
    means_subscribe(typed, name, pieces)
  }

  // Neither is refused, or taken for another request, if it's well written and within the limits.
  claim every remnant: Remnant {
    if is_utf8(line) and means_publish(typed, remnant) and is_allowed(remnant.cloth) {
      succeeds and result is :for_staff(:publish(_))
    }
  }

  claim every name: Name {
    every pieces: List<Piece> {
      if is_utf8(line) and means_subscribe(typed, name, pieces) and pieces.size <= 100 {
        succeeds and result is :for_student(:subscribe(_, _))
      }
    }
  }

  // A sale has the number and the buyer that were typed.
  claim if succeeds and result is :for_staff(:sell(id, buyer)) {
    (if buyer is some(name) { typed.size == 3 and typed[2] == name } else { typed.size == 2 })
      and typed[0] == "SELL"
      and means_number(typed[1], id)
  }

  claim if succeeds and result is :for_staff(:sell_part(id, length, buyer)) {
    (if buyer is some(name) { typed.size == 4 and typed[3] == name } else { typed.size == 3 })
      and typed[0] == "SELLPART"
      and means_number(typed[1], id)
      and means_number(typed[2], length)
  }

  claim if succeeds and result is :for_student(:acknowledge_sale(id)) {
    typed.size == 2 and typed[0] == "ACK" and means_number(typed[1], id)
  }

  claim if succeeds and result is :for_student(:hold(id)) {
    typed.size == 2 and typed[0] == "HOLD" and means_number(typed[1], id)
  }

  claim if succeeds and result is :for_student(:leave_line(id)) {
    typed.size == 2 and typed[0] == "RELEASE" and means_number(typed[1], id)
  }

  claim if succeeds and result is :for_staff(:release_hold(id, holder)) {
    typed.size == 3 and typed[0] == "RELEASE" and means_number(typed[1], id) and typed[2] == holder
  }

  claim if succeeds and result is :for_student(:list_holds) { is_from_student }
  claim if succeeds and result is :for_staff(:list_holds) { not is_from_student }

  // Only a request that takes a WIDTHxLENGTH is ever told to write one.
  claim if fails :bad_size { typed[0] == "PUBLISH" or typed[0] == "SUBSCRIBE" }

  text = line.utf8() else fail Rejection.unknown
  words = text.words().list()
  match words {
    ["PING"] => :ping
    ["STAFF", token] => :sign_in(:staff(token))
    ["STUDENT", name, token] => :sign_in(:student(parse_name(name), token))
    ["PUBLISH", name, size, print, ..] => {
      remnant = Remnant { name: parse_name(name), cloth: parse_cloth(size, print, words[4..]) }
      :for_staff(:publish(remnant))
    }
    ["SELL", id] => :for_staff(:sell(parse_remnant_id(id), none))
    ["SELL", id, buyer] => :for_staff(:sell(parse_remnant_id(id), parse_name(buyer)))
    ["SELLPART", id, cut] | ["SELLPART", id, cut, _] => {
      // A bad length is refused before a bad number or name.
      length = read_length(cut) else fail Rejection.bad_length
      remnant_id = parse_remnant_id(id)
      buyer = if words.size == 4 { some(parse_name(words[3])) } else { none }
      :for_staff(:sell_part(remnant_id, length, buyer))
    }
    ["RELEASE", id, holder] => :for_staff(:release_hold(parse_remnant_id(id), parse_name(holder)))
    ["STOCK"] => :for_staff(:list_stock)
    ["ENROLL", name] => :for_staff(:enroll(parse_name(name)))
    ["REISSUE", name] => :for_staff(:reissue(parse_name(name)))
    ["SUBSCRIBE", name, _, ..] =>
      :for_student(:subscribe(parse_name(name), parse_pieces(words[2..])))
    ["UNSUBSCRIBE", name] => :for_student(:unsubscribe(parse_name(name)))
    ["PROJECTS"] => :for_student(:list_projects)
    ["ACK", id] => :for_student(:acknowledge_sale(parse_remnant_id(id)))
    ["HOLD", id] => :for_student(:hold(parse_remnant_id(id)))
    ["RELEASE", id] => :for_student(:leave_line(parse_remnant_id(id)))
    ["HOLDS"] => if is_from_student { :for_student(:list_holds) } else { :for_staff(:list_holds) }
    [word, ..] if is_command(word) => fail Rejection.arguments
    else => fail Rejection.unknown
  }
}

fn is_command(word: Str) -> Bool {
  word is "PING" | "STAFF" | "STUDENT" | "PUBLISH" | "SELL" | "SELLPART" | "STOCK" | "ENROLL"
    | "REISSUE" | "SUBSCRIBE" | "UNSUBSCRIBE" | "PROJECTS" | "ACK" | "HOLD" | "RELEASE" | "HOLDS"
}

fn parse_name(word: Str) -> Name { Name.of(word) else fail Rejection.bad_name }

fn parse_remnant_id(word: Str) -> RemnantId { word.parse_digits(10) else fail Rejection.no_remnant }

// Reads "400x450" as a width and a length.
fn parse_size(word: Str) -> (Length, Length) {
  claim if succeeds { means_size(word, result.0, result.1) }
  claim every width: Length {
    every length: Length {
      if means_size(word, width, length) { succeeds }
    }
  }

  [width, length] = word.split('x').list() else fail Rejection.bad_size
  (
    read_length(width) else fail Rejection.bad_size,
    read_length(length) else fail Rejection.bad_size,
  )
}

fn read_length(word: Str) -> Length? { Length.of(try word.parse_digits(10)) }

spec fn is_allowed(cloth: Cloth) -> Bool {
  cloth.flaws.size <= 50
    and every flaw in cloth.flaws { flaw.right <= cloth.width and flaw.bottom <= cloth.length }
}

fn parse_cloth(size: Str, print: Str, flaw_words: [Str]) -> Cloth {
  claim if succeeds { means_cloth(size, print, flaw_words, result) }
  claim every cloth: Cloth {
    if means_cloth(size, print, flaw_words, cloth) and is_allowed(cloth) { succeeds }
  }

  (width, length) = parse_size(size)
  is_one_way = match print {
    "one-way" => true
    "plain" => false
    else => fail Rejection.bad_print
  }

  if flaw_words.size > max_flaws { fail Rejection.too_many_flaws }
  flaws = flaw_words.map(word => parse_flaw(word, width, length))
  Cloth { width, length, is_one_way, flaws }
}

// Reads "20x30@100,250", which is a size and then the position of the top left corner.
fn parse_flaw(word: Str, cloth_width: Length, cloth_length: Length) -> Rect {
  claim if succeeds {
    means_rect(word, result) and result.right <= cloth_width and result.bottom <= cloth_length
  }

  claim every flaw: Rect {
    if means_rect(word, flaw) and flaw.right <= cloth_width and flaw.bottom <= cloth_length {
      succeeds
    }
  }

  [size, corner] = word.split('@').list() else fail Rejection.bad_flaw
  [x, y] = corner.split(',').list() else fail Rejection.bad_flaw
  (width, length) = parse_size(size)
  left = x.parse_digits(10) else fail Rejection.bad_flaw
  top = y.parse_digits(10) else fail Rejection.bad_flaw
  if left > cloth_width - width or top > cloth_length - length { fail Rejection.bad_flaw }
  Rect { left, top, right: left + width, bottom: top + length }
}

fn parse_pieces(words: [Str]) -> List<Piece> {
  claim if succeeds { means_pieces(words, result) }
  claim every pieces: List<Piece> {
    if means_pieces(words, pieces) and pieces.size <= 100 { succeeds }
  }

  if words.size > max_pieces { fail Rejection.too_many_pieces }
  words.map(word => parse_piece(word))
}

// Reads "strap:80x600:free". There's no default for the grain, since a wrong guess spoils a piece.
fn parse_piece(word: Str) -> Piece {
  claim if succeeds { means_piece(word, result) }
  claim every piece: Piece {
    if means_piece(word, piece) { succeeds }
  }

  [name, size, grain] = word.split(':').list() else fail Rejection.bad_piece
  (width, length) = parse_size(size)
  follows_grain = match grain {
    "grain" => true
    "free" => false
    else => fail Rejection.bad_piece
  }

  Piece { name: parse_name(name), width, length, follows_grain }
}
