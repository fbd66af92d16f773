// These tests run the real main on a simulated network, disk and clock.
import server/scenarios { power_loss, set_disk_fault, start, write_bytes }

with scenarios

fn with_server(scene: fn()) {
  scenarios.run(main, settings: ["--listen", "127.0.0.1:8090"], scene)
}

// Sends a request on the named connection, which stays open, and returns the lines that arrive.
fn send(connection: Str, request: Str) -> Text {
  write_bytes(connection, "{request}\n", 10s).bytes().utf8_lossy().trim_end()
}

test "a published remnant survives a power failure, and isn't published twice" {
  with_server(() => {
    expect send("staff", "PUBLISH linen 900x1200 plain") == "OK 1"
    power_loss()
    start([])
    expect send("later", "PUBLISH linen 900x1200 plain") == "ERR exists that name is in use"
    expect send("later", "PUBLISH owls 900x1200 one-way") == "OK 2"
  })
}

test "a write to a full disk is refused, and works once there's room" {
  with_server(() => {
    set_disk_fault(:full)
    expect send("staff", "PUBLISH linen 9x9 plain").starts_with("ERR unavailable ")
    set_disk_fault(:ok)
    expect send("staff", "PUBLISH linen 9x9 plain") == "OK 1"
  })
}

test "a line that isn't a command closes the connection, and the lines after it aren't run" {
  with_server(() => {
    reply = write_bytes("staff", "HELO\nPUBLISH linen 9x9 plain\n", 1s)
    expect reply.bytes() == "ERR unknown there's no such command\n"
    expect reply.is_closed()
  })
}

test "a line that's too long closes the connection" {
  with_server(() => { expect send("staff", "x".repeat(9_000)) == "BYE too_long" })
}
