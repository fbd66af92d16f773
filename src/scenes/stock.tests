// Publishing remnants, and selling them whole.
import tasks
import server/scenarios { power_loss, set_disk_fault }
import ../main { with_server }
import ./steps { refusal, restart, restart_after, send, sign_in_staff }

with scenarios

test "a sold remnant leaves the stock, and its name can be used again" {
  with_server(() => {
    expect send("staff", "PUBLISH linen 900x1200 plain") == "OK 1"
    expect send("staff", "SELL 2") == "ERR no_remnant no remnant has that number"
    expect send("staff", "SELL 1") == "OK"
    expect send("staff", "PUBLISH linen 500x600 one-way 2x3@4,5") == "OK 2"
    expect send("staff", "STOCK") == "REMNANT 2 linen 500x600 one-way 2x3@4,5\nOK"
  })
}

test "a repeated PUBLISH is refused until the sale, and then puts the cloth on sale again" {
  with_server(() => {
    felt = "felt 50x50 plain 10x10@5,5 10x10@0,0 10x10@5,5"
    expect send("staff", "PUBLISH silk 200x100 plain") == "OK 1"
    expect send("staff", "PUBLISH {felt}") == "OK 2"
    expect refusal("staff", "PUBLISH {felt}") == "exists"
    expect send("staff", "SELL 2") == "OK"
    expect send("staff", "PUBLISH {felt}") == "OK 3"
    expect send("staff", "STOCK") == "REMNANT 1 silk 200x100 plain\nREMNANT 3 {felt}\nOK"
  })
}

test "when three tills sell a remnant at once, only one succeeds" {
  with_server(() => {
    expect send("staff", "PUBLISH linen 9x9 plain") == "OK 1"
    for till in 0..3 { sign_in_staff("till-{till}") }
    replies = simulate(only: [], () => tasks.map_index(3, till => send("till-{till}", "SELL 1")))
    rejection = "ERR sold that remnant has been sold"
    expect replies.sorted() == [rejection, rejection, "OK"]
  })
}

test "a published remnant survives a power failure, and isn't published twice" {
  with_server(() => {
    expect send("staff", "PUBLISH linen 900x1200 plain") == "OK 1"
    restart_after(:power_loss)
    expect send("till", "PUBLISH linen 900x1200 plain") == "ERR exists that name is in use"
    expect send("till", "PUBLISH owls 900x1200 one-way") == "OK 2"
  })
}

test "a write to a full disk is refused, and works once there's room" {
  with_server(() => {
    set_disk_fault(:full)
    expect send("staff", "PUBLISH linen 9x9 plain").starts_with("ERR unavailable ")
    set_disk_fault(:ok)
    expect send("staff", "PUBLISH linen 9x9 plain") == "OK 1"
  })
}

test "after a failed sync the client is told that it's unsure, and a repeat publishes once" {
  with_server(() => {
    set_disk_fault(:error)
    expect send("staff", "PUBLISH linen 9x9 plain")
      == "ERR unsure that may or may not have been saved"
    if each(false, true) { power_loss() }
    set_disk_fault(:ok)
    restart()
    _ = send("till", "PUBLISH linen 9x9 plain")
    expect send("till", "STOCK") == "REMNANT 1 linen 9x9 plain\nOK"
  })
}
