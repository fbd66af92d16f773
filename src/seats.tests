import ./name { Name }

const cut_off = tasks.Notify.new()

fn student(name: Name, token: Str = "token") -> Party { :student(Pass(name, token)) }

// Takes seats on a server with room for 100, until the party is refused or has them all.
fn take_all(party: Party) -> List<Seat?> {
  var taken = List<Seat?>()
  while taken.size < 100 {
    var seat: Seat? = none
    assign(edit seat, party, 100, cut_off) catch _ { return taken }
    taken.push(take seat)
  }

  taken
}

test "each party has its own share, whatever the others have" {
  parties: List<Party> = [:strangers, student("ann"), student("ann", "new"), student("bo"), :staff]
  shares = parties.map(party => take_all(party))
  expect shares.map(share => share.size) == [50, 20, 20, 20, 100]
}

test "a seat is kept until its occupant signs in or leaves" {
  var crowd = take_all(:strangers)
  assign(edit crowd[0], :strangers, 100, cut_off)
  expect take_all(:strangers).is_empty()

  assign(edit crowd[0], student("ann"), 100, cut_off)
  _ = crowd.pop()
  expect take_all(:strangers).size == 2 and take_all(student("ann")).size == 19
}
