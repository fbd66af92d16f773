// Signing in, a student's limit of connections, and what a new token does to the old one's.
import fake_net
import net
import tasks
import server/scenarios { close, wait, write_bytes }
import ../main { with_server }
import ./mats { enroll_with_mat, mat_offer, publish }
import ./steps {
  enroll, hang_up, receive, refusal, reissue, send, staff_token, stall, subscribe_long_listing,
  token_in,
}

with scenarios

// Sends lines on a new connection from an Internet address, and returns all that comes back. A
// scene's named connections are local, and so are never throttled.
fn send_from(address: Str, lines: Str) -> Text {
  fake_net.at(address)
  socket = net.connect("127.0.0.1", scenarios.port) catch _ { panic("can't connect") }
  expect Net.write(socket, "{lines}\n") is :sent
  var heard = List<u8>()
  while tasks.limit_waits(100ms, () => Net.read(socket, edit heard, 1_000)) is :ok(_) {}
  heard.utf8_lossy().trim_end()
}

// Checks that this line signs in on just 20 new connections, each at the first try.
fn expect_twenty_sign_ins(prefix: Str, sign_in: Str) {
  replies = tasks.map_index(20, device => send("{prefix}-{device}", sign_in))
  expect replies == List<Text>.filled(20, "OK")
  expect refusal("{prefix}-extra", sign_in) == "too_many_sign_ins"
}

// ## Staff

test "only staff publish, sell, give out tokens and see the stock" {
  with_server(() => {
    _ = enroll("ann")
    for request in ["PUBLISH linen 9x9 plain", "SELL 1", "STOCK", "ENROLL bo", "REISSUE ann"] {
      for client in ["stranger", "ann"] {
        expect send(client, request) == "ERR staff_only sign in with STAFF to do that"
      }
    }

    reply = write_bytes("stranger", "STAFF guess\nPING\n", 1s)
    expect reply.bytes() == "ERR bad_token that token isn't valid\n"
    expect reply.is_closed()
  })
}

test "an address that keeps guessing is throttled for a while, which doesn't lock staff out" {
  with_server(() => {
    guess = "STAFF guess\nPING"
    rejection = "ERR bad_token that token isn't valid"
    for _ in 0..30 { expect send_from("8.0.0.1", guess) == rejection }
    expect send_from("8.0.0.1", guess)
      == "ERR throttled there have been too many wrong tokens, so try again later"

    expect send_from("8.0.0.1", "STAFF {staff_token}\nPING") == "OK\nOK"
    expect send_from("9.0.0.1", guess) == rejection
    wait(2s)
    expect send_from("8.0.0.1", guess) == rejection
  })
}

// ## Students

test "a student signs in only with their own latest token" {
  with_server(() => {
    first_sign_in = enroll("ann")
    _ = enroll("bo")
    expect send("ann", first_sign_in) == "ERR signed_in you've already signed in"
    expect send("staff", "ENROLL ann") == "ERR exists that name is in use"
    expect send("staff", "REISSUE cy") == "ERR no_student no student has that name"

    token = token_in(send("staff", "REISSUE ann"))
    expect send("phone", "STUDENT ann {token}") == "OK"
    for at, attempt in [
      first_sign_in,
      "STUDENT bo {token}",
      "STUDENT cy {token}",
      "STAFF {token}",
    ] {
      expect send("attempt-{at}", attempt) == "ERR bad_token that token isn't valid"
    }
  })
}

test "a wrong staff token doesn't close the connection of a student who has signed in" {
  with_server(() => {
    _ = enroll("jo")
    expect refusal("jo", "STAFF guess") == "signed_in"
    expect send("jo", "PING") == "OK"
  })
}

test "a student may be signed in on 20 connections, and on another once one closes" {
  with_server(() => {
    sign_in = enroll_with_mat("ann")
    for device in 2..=20 { expect send("device-{device}", sign_in) == "OK" }
    expect send("phone", "{sign_in}\nPROJECTS")
      == "ERR too_many_sign_ins you have all the connections that you may, so close one first"

    publish(1)
    for device in 2..=20 { expect receive("device-{device}") == mat_offer(1) }
    hang_up("ann")
    expect send("tablet", sign_in) == "OK\n{mat_offer(1)}"
  })
}

// ## Replacing a token

test "a new token ends the connections that used the old one" {
  with_server(() => {
    _ = enroll("ann")
    _ = reissue("ann")
    reply = write_bytes("ann", "", 1s)
    expect reply.bytes() == "BYE bad_token\n"
    expect reply.is_closed()
  })
}

test "twenty connections that read nothing don't keep a student out after a new token" {
  with_server(() => {
    old_sign_in = enroll("hal")
    subscribe_long_listing("hal")
    hang_up("hal")
    for device in 0..20 {
      expect send("thief-{device}", old_sign_in) == "OK"
      _ = write_bytes("thief-{device}", "PROJECTS\n".repeat(200), 0s)
    }

    wait(3s)
    expect_twenty_sign_ins("hal", reissue("hal"))
    expect refusal("thief", old_sign_in) == "bad_token"
  })
}

test "a connection that reads nothing is cut off soon after a new token, and no other is" {
  with_server(() => {
    for name in ["ann", "hal"] {
      _ = enroll(name)
      subscribe_long_listing(name)
      stall(name)
    }

    expect send("phone", reissue("hal")) == "OK"
    wait(4s)
    reply = write_bytes("hal", "", 1s)
    expect reply.is_closed() and not reply.bytes().contains("OK\n")
    expect receive("ann").ends_with("\nOK") and send("phone", "PING") == "OK"
  })
}

type Conduct = listens | sends_half_a_line | ignores_a_reply | hangs_up
type Pause = Int where 0 <= it <= 3_000

test "a new token has all 20 connections, whatever those with older tokens do" (
  generations: [List<Conduct>; 2],
  pause_ms: Pause,
) {
  with_server(() => {
    var sign_in = enroll("hal")
    subscribe_long_listing("hal")
    for age, conducts in generations {
      for device, conduct in conducts.first_items(19) {
        thief = "thief-{age}-{device}"
        expect send(thief, sign_in) == "OK"
        if conduct is :sends_half_a_line { _ = write_bytes(thief, "PI", 0s) }
        if conduct is :ignores_a_reply | :hangs_up { stall(thief) }
        if conduct is :hangs_up { close(thief) }
      }

      sign_in = reissue("hal")
      wait(Duration.from_ms(pause_ms))
    }

    expect_twenty_sign_ins("hal", sign_in)
  })
}

test "a request that races with a new token is carried out only if it gets OK" {
  with_server(() => {
    _ = enroll_with_mat("ann")
    (heard, reissued) = simulate(
      only: [],
      () => tasks.all(() => send("ann", "UNSUBSCRIBE mat"), () => send("staff", "REISSUE ann")),
    )

    listed = send("phone", "STUDENT ann {token_in(reissued)}\nPROJECTS")
    if heard == "OK\nBYE bad_token" {
      expect listed == "OK\nOK"
    } else {
      expect heard == "BYE bad_token" or heard == "ERR bad_token that token isn't valid"
      expect listed == "OK\nPROJECT mat top:9x9:grain\nOK"
    }
  })
}
