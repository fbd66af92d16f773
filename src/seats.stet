// Limits the connections that each party has, so that only staff could fill the server.
import tasks
import ./rejection { Rejection }
import ./roster { Pass }
import ./state { database }

// That leaves room for broken connections, which take a few minutes to be noticed.
const max_per_student = 20

// How long a connection has to notice that its token was replaced, and say goodbye.
const goodbye_time = 2s

// Clients who haven't signed in can't be told apart, so they're one party. A student's goes by
// the token too, so that connections with an old one take no seats from the new one.
pub type Party = strangers | staff | student(Pass)

pub shared port Seats = SeatChart { reserve, release, occupants }

default Seats = SeatChart {}

// However its connection ends, a seat is dropped, and that frees it.
pub unique type Seat { number: Int, party: Party } cleanup Seats.release(number)

// Moves a connection to one of this party's seats, unless it's in one. `capacity` is how many
// connections the server has room for, and waking `cut_off` ends the connection.
pub fn assign(edit seat: Seat?, party: Party, capacity: Int, cut_off: tasks.Notify) {
  if seat is some(current) and current.party == party { return }
  seat = Seats.reserve(Occupant { party, cut_off }, capacity) else {
    fail if party is :strangers { Rejection.sign_in_first } else { Rejection.too_many_sign_ins }
  }
}

// Ends the connections whose tokens were replaced, but that are stuck on a client who doesn't read.
// Otherwise they'd take up room that the student may need. It runs until it's canceled.
pub fn cut_off_old_tokens() {
  loop {
    stale = Seats.occupants().filter(occupant => {
      occupant.party is :student(pass) and not database.state().roster.accepts(pass)
    })

    if tasks.sleep(goodbye_time) is not :woke { return }
    for occupant in stale { occupant.cut_off.wake_all() }
  }
}

pub type Occupant { party: Party, cut_off: tasks.Notify }

pub type SeatChart { taken: Map<Int, Occupant> = Map(), last_number: Int = 0 }

pub fn SeatChart.reserve(edit self, occupant: Occupant, capacity: Int) -> Seat? {
  party = occupant.party
  if not party.has_room(@taken.count((_, other) => other.party == party), capacity) { return none }
  @last_number += 1
  @taken[@last_number] = occupant
  Seat { number: @last_number, party }
}

pub fn SeatChart.release(edit self, number: Int) { @taken.swap_remove(number) }

pub fn SeatChart.occupants(self) -> List<Occupant> { @taken.values() }

fn Party.has_room(self, taken: Int, capacity: Int) -> Bool {
  match self {
    :strangers => taken < capacity / 2
    :staff => true
    :student(_) => taken < max_per_student
  }
}
