// Why a request was rejected. The client gets "ERR", the code and the explanation.
pub table Rejection | explanation: Str {
  unknown           | "there's no such command"
  arguments         | "that's the wrong number of arguments"
  bad_name          | "a name is 1 to 40 lower-case letters, digits or hyphens"
  bad_size          | "a size is WIDTHxLENGTH, in whole millimeters from 1 to 100000"
  bad_length        | "a length is one whole number of millimeters, from 1 to 100000"
  bad_print         | "a print is plain or one-way"
  bad_flaw          | "a flaw is WIDTHxLENGTH@X,Y and lies on the remnant"
  bad_piece         | "a piece is NAME:WIDTHxLENGTH:grain or NAME:WIDTHxLENGTH:free"
  exists            | "that name is in use"
  too_many_flaws    | "that's more flaws than a remnant may have"
  too_many_remnants | "the stock is full, so sell a remnant first"
  too_many_pieces   | "that's more pieces than a project may have"
  too_many_projects | "you have all the projects that you may, so unsubscribe one first"
  bad_token         | "that token isn't valid"
  throttled         | "there have been too many wrong tokens, so try again later"
  too_many_sign_ins | "you have all the connections that you may, so close one first"
  sign_in_first     | "the server is busy, so sign in with your first line"
  signed_in         | "you've already signed in"
  staff_only        | "sign in with STAFF to do that"
  students_only     | "sign in with STUDENT to do that"
  no_project        | "you have no project with that name"
  no_student        | "no student has that name"
  no_remnant        | "no remnant has that number"
  not_sold          | "no remnant with that number has been sold"
  sold              | "that remnant has been sold"
  not_offered       | "you haven't been offered that remnant"
  had_turn          | "you've had your turn at that remnant"
  too_many_holds    | "you're in all the lines that you may be, so release one first"
  not_in_line       | "you aren't in that remnant's line"
  held              | "that remnant is held, so it's sold only to its holder"
  not_holder        | "that student doesn't hold that remnant"
  nothing_left      | "that would leave nothing, so use SELL for the whole remnant"
}

// To a client, a bad length is a bad size. It has a case of its own only because the advice
// differs, since SELLPART takes one number and not WIDTHxLENGTH.
pub fn Rejection.code(self) -> Str {
  if self is :bad_length { "bad_size" } else { @name }
}

// The client may be speaking another protocol or guessing tokens, so its later lines mustn't be
// run.
pub fn Rejection.ends_connection(self) -> Bool { self is :unknown | :bad_token | :throttled }
