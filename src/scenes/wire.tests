// How lines are read, and how a badly written one is refused.
import server/scenarios { write_bytes }
import ../main { with_server }
import ./mats { enroll_and_offer, mat_offer, publish }
import ./steps { enroll, receive, refusal, send }

with scenarios

test "a line that isn't a command closes the connection, and the lines after it aren't run" {
  with_server(() => {
    reply = write_bytes("staff", "HELO\nPUBLISH linen 9x9 plain\n", 1s)
    expect reply.bytes() == "ERR unknown there's no such command\n"
    expect reply.is_closed()
  })
}

test "a blank line is ignored, and a line may end in CR LF" {
  with_server(() => { expect send("staff", "\r\n  \nPING\r") == "OK" })
}

test "a line that's too long closes the connection" {
  with_server(() => { expect send("staff", "x".repeat(9_000)) == "BYE too_long" })
}

test "a line may have 8,192 bytes before its ending, and whoever sends more can sign in again" {
  with_server(() => {
    sign_in = enroll_and_offer("jo")
    expect send("staff", "SELL 1") == "OK"
    publish(2)
    news = "SOLD 1\n{mat_offer(2)}"
    expect receive("jo") == news

    for ending in ["", "\r"] { expect send("jo", "PING".pad_end(8_192) + ending) == "OK" }
    reply = write_bytes("jo", "PING".pad_end(8_193) + each("\n", "\r\n"), 1s)
    expect reply.bytes() == "BYE too_long\n" and reply.is_closed()
    expect send("phone", sign_in) == "OK\n{news}"
  })
}

test "half a line closes even a signed-in connection after 30 seconds" {
  with_server(() => {
    _ = enroll("ann")
    client = each("ann", "staff")
    expect write_bytes(client, "PI", 29s).bytes() == ""
    reply = write_bytes(client, "", 2s)
    expect reply.bytes() == "BYE idle\n" and reply.is_closed()
  })
}

test "a badly written request is refused before its sender is checked" {
  with_server(() => {
    publish(1)
    for (request, code) in [
      ("SELL", "arguments"),
      ("SELL x", "no_remnant"),
      ("SELL 1 Jo", "bad_name"),
      ("SELLPART x 0", "bad_size"),
      ("SELL 1", "staff_only"),
      ("HOLD 1", "students_only"),
    ] {
      expect refusal("stranger", request) == code
    }

    reply = write_bytes("stranger", "ping\n", 1s)
    expect reply.bytes().starts_with("ERR unknown ") and reply.is_closed()
  })
}

test "a bad length is refused with advice on lengths, and a bad size with advice on sizes" {
  with_server(() => {
    for length in ["900x100", "0", "50cm"] {
      expect send("staff", "SELLPART 99 {length}")
        == "ERR bad_size a length is one whole number of millimeters, from 1 to 100000"
    }

    for cloth in ["900 plain", "900x0 plain", "900x50cm plain", "9x9 plain 0x1@0,0"] {
      expect send("staff", "PUBLISH x {cloth}")
        == "ERR bad_size a size is WIDTHxLENGTH, in whole millimeters from 1 to 100000"
    }
  })
}
