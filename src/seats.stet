// Limits the connections that each party holds, so that only staff could fill the server.
import ./rejection { Rejection }
import ./roster { Pass }

// That leaves room for broken connections, which take a few minutes to be noticed.
const max_per_student = 20

// Clients who haven't signed in can't be told apart, so they're one party. A student's goes by
// the token too, so that connections with an old one take no seats from the new one.
pub type Party = strangers | staff | student(Pass)

pub shared port Seats = SeatChart { reserve, release }

default Seats = SeatChart {}

// However its connection ends, a seat is dropped, and that frees it.
pub unique type Seat { number: Int, party: Party } cleanup Seats.release(number)

// Moves a connection to one of this party's seats, unless it's in one. `places` is how many
// connections the server has room for.
pub fn assign(edit seat: Seat?, party: Party, places: Int) {
  if seat is some(held) and held.party == party { return }
  seat = Seats.reserve(party, places) else {
    fail if party is :strangers { Rejection.sign_in_first } else { Rejection.too_many_sign_ins }
  }
}

pub type SeatChart { holders: Map<Int, Party> = Map(), last_number: Int = 0 }

pub fn SeatChart.reserve(edit self, party: Party, places: Int) -> Seat? {
  if not party.has_room(@holders.count((_, holder) => holder == party), places) { return none }
  @last_number += 1
  @holders[@last_number] = party
  Seat { number: @last_number, party }
}

pub fn SeatChart.release(edit self, number: Int) { @holders.swap_remove(number) }

fn Party.has_room(self, held: Int, places: Int) -> Bool {
  match self {
    :strangers => held < places / 2
    :staff => true
    :student(_) => held < max_per_student
  }
}
