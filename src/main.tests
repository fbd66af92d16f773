// These tests run the real main on a simulated network, disk and clock.
import tasks
import server/scenarios { power_loss, set_disk_fault, start, write_bytes }

with scenarios

const staff_token = "a-token-for-the-staff-in-tests"

// Starts the server, and signs in on the connection "staff".
fn with_server(scene: fn()) {
  scenarios.run(
    main,
    settings: ["STAFF_TOKENS=meg:{staff_token}", "--listen", "127.0.0.1:8090"],
    () => {
      sign_in_staff("staff")
      scene()
    },
  )
}

fn sign_in_staff(connection: Str) { expect send(connection, "STAFF {staff_token}") == "OK" }

// Sends a request on the named connection, which stays open, and returns the lines that arrive.
fn send(connection: Str, request: Str) -> Text {
  write_bytes(connection, "{request}\n", 10s).bytes().utf8_lossy().trim_end()
}

// Returns the token in a reply to ENROLL or REISSUE.
fn token_in(reply: Str) -> Text { reply.strip_prefix("OK ") else panic("there's no token") }

// Enrolls a student, signs in on a connection with their name, and returns the line that does so.
fn enroll(name: Str) -> Text {
  sign_in = "STUDENT {name} {token_in(send("staff", "ENROLL {name}"))}"
  expect send(name, sign_in) == "OK"
  sign_in
}

test "a published remnant survives a power failure, and isn't published twice" {
  with_server(() => {
    expect send("staff", "PUBLISH linen 900x1200 plain") == "OK 1"
    power_loss()
    start([])
    sign_in_staff("later")
    expect send("later", "PUBLISH linen 900x1200 plain") == "ERR exists that name is in use"
    expect send("later", "PUBLISH owls 900x1200 one-way") == "OK 2"
  })
}

test "a write to a full disk is refused, and works once there's room" {
  with_server(() => {
    set_disk_fault(:full)
    expect send("staff", "PUBLISH linen 9x9 plain").starts_with("ERR unavailable ")
    set_disk_fault(:ok)
    expect send("staff", "PUBLISH linen 9x9 plain") == "OK 1"
  })
}

test "a line that isn't a command closes the connection, and the lines after it aren't run" {
  with_server(() => {
    reply = write_bytes("staff", "HELO\nPUBLISH linen 9x9 plain\n", 1s)
    expect reply.bytes() == "ERR unknown there's no such command\n"
    expect reply.is_closed()
  })
}

test "a line that's too long closes the connection" {
  with_server(() => { expect send("staff", "x".repeat(9_000)) == "BYE too_long" })
}

test "only staff publish, sell, give out tokens and see the stock" {
  with_server(() => {
    _ = enroll("ann")
    for request in ["PUBLISH linen 9x9 plain", "SELL 1", "STOCK", "ENROLL bo", "REISSUE ann"] {
      for client in ["stranger", "ann"] {
        expect send(client, request) == "ERR staff_only sign in with STAFF to do that"
      }
    }

    reply = write_bytes("stranger", "STAFF guess\nPING\n", 1s)
    expect reply.bytes() == "ERR bad_token that token isn't valid\n"
    expect reply.is_closed()
  })
}

test "a sold remnant leaves the stock, and its name can be used again" {
  with_server(() => {
    expect send("staff", "PUBLISH linen 900x1200 plain") == "OK 1"
    expect send("staff", "SELL 2") == "ERR no_remnant no remnant has that number"
    expect send("staff", "SELL 1") == "OK"
    expect send("staff", "PUBLISH linen 500x600 one-way 2x3@4,5") == "OK 2"
    expect send("staff", "STOCK") == "REMNANT 2 linen 500x600 one-way 2x3@4,5\nOK"
  })
}

test "when three tills sell a remnant at once, only one succeeds" {
  with_server(() => {
    expect send("staff", "PUBLISH linen 9x9 plain") == "OK 1"
    for till in 0..3 { sign_in_staff("till-{till}") }
    replies = simulate(only: [], () => tasks.map_index(3, till => send("till-{till}", "SELL 1")))
    refusal = "ERR sold that remnant has been sold"
    expect replies.sorted() == [refusal, refusal, "OK"]
  })
}

test "a student signs in only with their own latest token" {
  with_server(() => {
    first_sign_in = enroll("ann")
    _ = enroll("bo")
    expect send("ann", first_sign_in) == "ERR signed_in you've already signed in"
    expect send("staff", "ENROLL ann") == "ERR exists that name is in use"
    expect send("staff", "REISSUE cy") == "ERR no_student no student has that name"

    token = token_in(send("staff", "REISSUE ann"))
    expect send("phone", "STUDENT ann {token}") == "OK"
    for at, attempt in [
      first_sign_in,
      "STUDENT bo {token}",
      "STUDENT cy {token}",
      "STAFF {token}",
    ] {
      expect send("attempt-{at}", attempt) == "ERR bad_token that token isn't valid"
    }
  })
}

test "a student's projects are their own" {
  with_server(() => {
    for name in ["ann", "anna"] { _ = enroll(name) }
    expect send("anna", "SUBSCRIBE tote body:40x45:grain strap:8x60:free") == "OK"
    expect send("anna", "SUBSCRIBE tote body:1x1:free") == "ERR exists that name is in use"

    expect send("stranger", "PROJECTS") == "ERR students_only sign in with STUDENT to do that"
    expect send("ann", "PROJECTS") == "OK"
    expect send("ann", "UNSUBSCRIBE tote") == "ERR no_project you have no project with that name"

    expect send("anna", "PROJECTS") == "PROJECT tote body:40x45:grain strap:8x60:free\nOK"
    expect send("anna", "UNSUBSCRIBE tote") == "OK"
    expect send("anna", "PROJECTS") == "OK"
  })
}

test "a student may have 20 projects" {
  with_server(() => {
    _ = enroll("ann")
    for number in 1..=20 {
      expect send("ann", "SUBSCRIBE mat-{number} top:9x9:free") == "OK"
    }

    expect send("ann", "SUBSCRIBE mat-21 top:9x9:free").starts_with("ERR too_many_projects ")
  })
}
