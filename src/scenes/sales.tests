// Who hears that a remnant is sold.
import tasks
import server/scenarios { wait }
import ../main { with_server }
import ./class { bag_offer, enroll_class, hold }
import ./mats { enroll_and_offer, enroll_with_mat, mat_offer, publish, subscribe_mat }
import ./steps {
  enroll, news_at_sign_in, receive, restart_after, send, sign_in_staff, stall,
  subscribe_long_listing, time_in,
}

with scenarios

test "everyone who was offered a remnant hears once that it's sold, and nobody else does" {
  with_server(() => {
    for name in ["ann", "bo"] { _ = enroll_with_mat(name) }
    _ = enroll("cy")
    expect send("cy", "SUBSCRIBE rug top:99x99:free") == "OK"
    publish(1)
    expect receive("ann") == mat_offer(1) and receive("bo") == mat_offer(1)
    expect send("ann", "SUBSCRIBE patch top:1x1:free").starts_with("OK\nOFFER patch 1 ")
    expect send("bo", "UNSUBSCRIBE mat") == "OK"

    expect send("staff", "SELL 1") == "OK"
    expect receive("ann") == "SOLD 1" and receive("bo") == "SOLD 1" and receive("cy") == ""
  })
}

test "a sale is announced at each sign-in, even after a power failure, until it's acknowledged" {
  with_server(() => {
    sign_in = enroll_and_offer("ann")
    expect send("ann", "ACK 1") == "ERR not_sold no remnant with that number has been sold"
    restart_after(:power_loss)
    expect send("till", "SELL 1") == "OK"

    expect send("monday", sign_in) == "OK\nSOLD 1"
    expect send("tuesday", "{sign_in}\nACK 1\nACK 1") == "OK\nSOLD 1\nOK\nOK"
    expect send("wednesday", sign_in) == "OK"
  })
}

// Every way in which a connection can tell of a remnant.
type Mention = offer | held | released | place | reply_to_hold

test "a connection that has told of a remnant tells of its sale, whatever another acknowledges" {
  with_server(() => {
    sign_ins = enroll_class()
    mention = each(Mention.all)
    buyer = if mention is :held { "ann" } else { "bo" }
    if mention is :held | :released { _ = hold("ann", 1) }
    if mention is :released { expect send("ann", "RELEASE 1") == "OK\nRELEASED 1" }
    if buyer == "bo" { _ = hold("bo", 1) }
    if mention is :place { expect send("ann", "HOLD 1") == "OK 2" }
    if mention is not :offer { expect send("ann", "UNSUBSCRIBE bag") == "OK" }

    (request, told) = match mention {
      :offer => ("", bag_offer(1))
      :held => ("", "HELD 1 {time_in(send("ann", "HOLDS"))}")
      :released => ("", "RELEASED 1")
      :place => ("HOLDS", "PLACE 1 ann 2\nOK")
      :reply_to_hold => ("HOLD 1", "OK 2")
    }

    expect send("phone", "{sign_ins["ann"]}\n{request}") == "OK\n{told}"
    if mention is :offer { expect send("ann", "UNSUBSCRIBE bag") == "OK" }
    subscribe_long_listing("ann")
    if each(true, false) { stall("phone") }

    expect send("staff", "{each("SELL 1", "SELLPART 1 100")} {buyer}").starts_with("OK")
    expect send("ann", "ACK 1") == "SOLD 1\nOK"
    heard = "{receive("phone")}\n{send("phone", "PING\nHOLDS\nACK 1")}"
    expect heard.count("SOLD") == 1 and heard.ends_with("SOLD 1\nOK\nOK\nOK")
    expect send("tablet", sign_ins["ann"]) == "OK"
  })
}

// ## Races and failures

test "students who subscribe as a remnant is sold hear of the offer and then the sale, or of neither" {
  with_server(() => {
    for name in ["ann", "bo"] { _ = enroll(name) }
    publish(1)
    (ann, bo, till) = simulate(
      only: [],
      () => tasks.all(
        () => send("ann", subscribe_mat),
        () => send("bo", subscribe_mat),
        () => send("staff", "SELL 1"),
      ),
    )

    expect till == "OK"
    for heard in ["{ann}\n{send("ann", "PING")}", "{bo}\n{send("bo", "PING")}"] {
      expect heard == "OK\nOK" or heard == "OK\n{mat_offer(1)}\nSOLD 1\nOK"
    }
  })
}

test "whatever fails as an offer is made, a student who got it hears of the sale" {
  with_server(() => {
    sign_in = enroll("ann")
    publish(1)
    heard = simulate(() => send("ann", subscribe_mat) + receive("ann"))

    restart_after(:power_loss)
    expect send("till", "SELL 1") == "OK"
    news = news_at_sign_in("phone", sign_in)
    expect news == "SOLD 1" or (news == "" and not heard.contains("OFFER"))
  })
}

test "whatever fails during a sale, the student hears of it exactly if it happened" {
  with_server(() => {
    sign_in = enroll_and_offer("ann")
    reply = simulate(() => send("staff", "SELL 1"))
    if reply == "" { wait(30s) }  // A sale whose connection broke may still be on its way to disk.

    sign_in_staff("till")
    is_sold = send("till", "STOCK") == "OK"
    expect is_sold or reply != "OK"
    expect news_at_sign_in("phone", sign_in) == if is_sold { "SOLD 1" } else { mat_offer(1) }
  })
}
