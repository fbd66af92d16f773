// How lines are read, and how a badly written one is refused.
import server/scenarios { write_bytes }
import ../main { with_server }
import ./steps { send }

with scenarios

test "a line that isn't a command closes the connection, and the lines after it aren't run" {
  with_server(() => {
    reply = write_bytes("staff", "HELO\nPUBLISH linen 9x9 plain\n", 1s)
    expect reply.bytes() == "ERR unknown there's no such command\n"
    expect reply.is_closed()
  })
}

test "a blank line is ignored, and a line may end in CR LF" {
  with_server(() => { expect send("staff", "\r\n  \nPING\r") == "OK" })
}

test "a line that's too long closes the connection" {
  with_server(() => { expect send("staff", "x".repeat(9_000)) == "BYE too_long" })
}

test "a bad length is refused with advice on lengths, and a bad size with advice on sizes" {
  with_server(() => {
    for length in ["900x100", "0", "50cm"] {
      expect send("staff", "SELLPART 99 {length}")
        == "ERR bad_size a length is one whole number of millimeters, from 1 to 100000"
    }

    for cloth in ["900 plain", "900x0 plain", "900x50cm plain", "9x9 plain 0x1@0,0"] {
      expect send("staff", "PUBLISH x {cloth}")
        == "ERR bad_size a size is WIDTHxLENGTH, in whole millimeters from 1 to 100000"
    }
  })
}
