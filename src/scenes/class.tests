// A class for the scenes of holds and part sales. Ann, Bo and Cy each have a bag, and Di has a coat
// that fits nothing.
import ./steps { enroll, receive, send, time_in }

pub const bag_owners: List<Str> = ["ann", "bo", "cy"]

const subscribe_bag = "SUBSCRIBE bag body:400x400:grain"

pub fn bag_offer(id: Int) -> Text {
  "OFFER bag {id} linen-{id} 900x600 plain\nCUT body 400x400@0,0 straight\nEND"
}

// Publishes a remnant, and reads each of these students' offers of it.
pub fn offer_to(students: [Str], id: Int) {
  expect send("staff", "PUBLISH linen-{id} 900x600 plain") == "OK {id}"
  for student in students { expect receive(student) == bag_offer(id) }
}

// Offers remnant 1 to Ann, Bo and Cy, but not to Di. Returns the line that signs each of them in.
pub fn enroll_class() -> Map<Text, Text> {
  var sign_ins = Map<Text, Text>()
  for name in ["ann", "bo", "cy", "di"] {
    sign_ins[name] = enroll(name)
    project = if name == "di" { "SUBSCRIBE coat back:1000x1000:grain" } else { subscribe_bag }
    expect send(name, project) == "OK"
  }

  offer_to(bag_owners, 1)
  sign_ins
}

// Checks that Ann, Bo and Cy each hear just this, and that Di hears nothing.
pub fn expect_news(news: Str) {
  for name in bag_owners { expect receive(name) == news }
  expect receive("di") == ""
}

// ## Holds

// Holds a remnant that has no line, and returns the hold's TIME.
pub fn hold(student: Str, id: Int) -> Text {
  heard = send(student, "HOLD {id}")
  expect heard == "OK 1\nHELD {id} {time_in(heard)}"
  time_in(heard)
}

// Puts Ann, Bo and Cy in line for remnant 1, and returns the TIME of Ann's hold.
pub fn line_up() -> Text {
  until = hold("ann", 1)
  expect send("bo", "HOLD 1") == "OK 2" and send("cy", "HOLD 1") == "OK 3"
  until
}

// ## Wool, to sell a part of

pub fn wool_offer(id: Int, cloth: Str) -> Text {
  "OFFER bag {id} wool {cloth}\nCUT body 400x400@0,0 straight\nEND"
}

// Sells remnant 1, and offers this cloth as remnant 2. Returns the line that signs each student in.
pub fn offer_wool(cloth: Str) -> Map<Text, Text> {
  sign_ins = enroll_class()
  expect send("staff", "SELL 1\nPUBLISH wool {cloth}") == "OK\nOK 2"
  for name in bag_owners {
    expect send(name, "ACK 1").starts_with("SOLD 1\nOFFER bag 2 wool {cloth}\n")
  }

  sign_ins
}
