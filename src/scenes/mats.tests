// The smallest setting for a scene: a project of one piece, and remnants that it just fits.
import ./steps { enroll, receive, send }

pub const subscribe_mat = "SUBSCRIBE mat top:9x9:grain"

// Enrolls a student with one project, and returns the line that signs them in.
pub fn enroll_with_mat(name: Str) -> Text {
  sign_in = enroll(name)
  expect send(name, subscribe_mat) == "OK"
  sign_in
}

pub fn publish(id: Int) {
  expect send("staff", "PUBLISH linen-{id} 9x9 plain") == "OK {id}"
}

pub fn mat_offer(id: Int) -> Text {
  "OFFER mat {id} linen-{id} 9x9 plain\nCUT top 9x9@0,0 straight\nEND"
}

// Enrolls a student who then hears the offer of remnant 1. Returns the line that signs them in.
pub fn enroll_and_offer(name: Str) -> Text {
  sign_in = enroll_with_mat(name)
  publish(1)
  expect receive(name) == mat_offer(1)
  sign_in
}
