// Joining a remnant's line, leaving it, and the news of holds.
import tasks
import server/scenarios { set_disk_fault, wait, write_bytes }
import ../main { with_server }
import ./class { bag_offer, bag_owners, enroll_class, expect_news, hold, line_up, offer_to }
import ./steps {
  Crash, hang_up, is_term_after, receive, refusal, reissue, restart_after, send, server_time,
  time_in,
}

with scenarios

test "students join a line in order, and each sees only their own place" {
  with_server(() => {
    _ = enroll_class()
    since = server_time()
    until = line_up()
    expect is_term_after(until, 48h, since)
    expect send("bo", "HOLD 1") == "OK 2" and send("ann", "HOLD 1") == "OK 1"
    expect refusal("di", "HOLD 1") == "not_offered" and refusal("di", "HOLD 9") == "no_remnant"

    expect send("staff", "HOLDS") == "PLACE 1 ann 1 {until}\nPLACE 1 bo 2\nPLACE 1 cy 3\nOK"
    expect send("ann", "HOLDS") == "PLACE 1 ann 1 {until}\nOK"
    expect send("bo", "HOLDS") == "PLACE 1 bo 2\nOK"
    expect send("di", "HOLDS") == "OK"
    expect refusal("stranger", "HOLDS") == "staff_only"
    for client in ["staff", "stranger"] {
      for request in ["HOLD 1", "RELEASE 1"] { expect refusal(client, request) == "students_only" }
    }
  })
}

test "someone who was only waiting may join again, and a line survives a crash" {
  with_server(() => {
    sign_ins = enroll_class()
    until = line_up()
    expect refusal("di", "RELEASE 1") == "not_in_line"
    expect send("bo", "RELEASE 1") == "OK"
    expect send("bo", "HOLD 1") == "OK 3"
    expect send("cy", "UNSUBSCRIBE bag") == "OK"
    _ = reissue("bo")

    restart_after(each(Crash.all))
    expect send("till", "HOLDS") == "PLACE 1 ann 1 {until}\nPLACE 1 cy 2\nPLACE 1 bo 3\nOK"
    expect send("phone", sign_ins["ann"]) == "OK\n{bag_offer(1)}\nHELD 1 {until}"
  })
}

test "a student may be in five lines, and has one turn at each remnant" {
  with_server(() => {
    _ = enroll_class()
    for id in 2..=7 { offer_to(bag_owners, id) }
    for id in 2..=6 { _ = hold("ann", id) }
    expect refusal("ann", "HOLD 7") == "too_many_holds"
    expect send("ann", "HOLD 2") == "OK 1"
    expect send("ann", "RELEASE 2") == "OK\nRELEASED 2"
    _ = hold("ann", 7)
    expect refusal("ann", "HOLD 2") == "had_turn"
    expect send("staff", "SELL 2") == "OK"
    expect receive("cy") == "SOLD 2"

    // Waiting in a line counts too.
    for id in 3..=7 { expect send("cy", "HOLD {id}") == "OK 2" }
    expect refusal("cy", "HOLD 1") == "too_many_holds"
  })
}

test "only staff end another's hold, and a held remnant is sold only to its holder" {
  with_server(() => {
    _ = enroll_class()
    until = line_up()
    expect refusal("staff", "SELL 1") == "held" and refusal("staff", "SELL 1 bo") == "held"
    expect refusal("staff", "SELL 1 zed") == "no_student"
    for name in ["bo", "zed"] { expect refusal("staff", "RELEASE 1 {name}") == "not_holder" }
    for client in ["di", "ann", "stranger"] {
      for request in ["RELEASE 1 ann", "SELL 1 ann"] {
        expect refusal(client, request) == "staff_only"
      }
    }

    expect send("staff", "STOCK") == "REMNANT 1 linen-1 900x600 plain\nOK"
    expect time_in(send("staff", "HOLDS")) == until
    expect_news("")

    expect send("staff", "SELL 1 ann") == "OK"
    expect_news("SOLD 1")
    expect send("staff", "HOLDS") == "OK"
  })
}

test "when staff release a hold the next begins, and a repeat doesn't end that one" {
  with_server(() => {
    sign_ins = enroll_class()
    _ = line_up()
    wait(10s)
    since = server_time()
    expect send("staff", "RELEASE 1 ann") == "OK"
    until = time_in(send("staff", "HOLDS"))
    expect is_term_after(until, 48h, since)
    expect receive("ann") == "RELEASED 1"
    expect receive("bo") == "HELD 1 {until}" and receive("cy") == ""
    expect send("phone", sign_ins["ann"]) == "OK\n{bag_offer(1)}\nRELEASED 1"
    expect refusal("ann", "HOLD 1") == "had_turn"
    expect refusal("staff", "RELEASE 1 ann") == "not_holder"
    expect send("staff", "HOLDS") == "PLACE 1 bo 1 {until}\nPLACE 1 cy 2\nOK"

    expect send("staff", "SELL 1 bo") == "OK"
    for name in ["ann", "phone", "bo", "cy"] { expect receive(name) == "SOLD 1" }
    for name in ["ann", "bo"] { expect send("{name}-later", sign_ins[name]) == "OK\nSOLD 1" }
  })
}

test "an unheld remnant sells to any student, and a bad number is the first thing refused" {
  with_server(() => {
    _ = enroll_class()
    expect refusal("staff", "RELEASE 1 ann") == "not_holder"
    expect refusal("staff", "SELL 1 zed") == "no_student"
    expect send("staff", "SELL 1 di") == "OK"
    expect receive("bo") == "SOLD 1"
    for (id, code) in [(1, "sold"), (0, "no_remnant"), (2, "no_remnant")] {
      for word in ["SELL", "RELEASE"] { expect refusal("staff", "{word} {id} zed") == code }
      for name in ["bo", "di"] {
        for word in ["HOLD", "RELEASE"] { expect refusal(name, "{word} {id}") == code }
      }
    }
  })
}

// ## News that's held up

test "a connection that's behind hears that its hold was released before it hears of the sale" {
  with_server(() => {
    sign_ins = enroll_class()
    _ = hold("ann", 1)
    expect send("slow", sign_ins["ann"]).contains("HELD 1 ")
    pieces = " {"p".repeat(40)}:1x1:free".repeat(100)
    for id in 2..=16 {
      expect send("staff", "PUBLISH scrap-{id} 10x10 plain") == "OK {id}"
    }

    expect send("ann", "SUBSCRIBE quilt{pieces}").count("OFFER") == 16

    expect send("staff", "RELEASE 1 ann\nSELL 1") == "OK\nOK"
    expect receive("ann") == "RELEASED 1\nSOLD 1"
    expect send("ann", "ACK 1") == "OK"
    expect receive("slow").ends_with("END\nRELEASED 1\nSOLD 1")
  })
}

test "news of a hold doesn't wait for an offer that can't be saved" {
  with_server(() => {
    sign_ins = enroll_class()
    until = hold("ann", 1)
    hang_up("ann")
    offer_to(["bo", "cy"], 2)
    set_disk_fault(:full)
    expect send("ann", sign_ins["ann"]) == "OK\nHELD 1 {until}"
    set_disk_fault(:ok)
    expect send("staff", "RELEASE 1 ann") == "OK"
    expect write_bytes("ann", "", 1s).bytes() == "{bag_offer(1)}\n{bag_offer(2)}\nRELEASED 1\n"
  })
}

// ## Races and failures

test "students who ask at once get different places, and just one of them holds" {
  with_server(() => {
    _ = enroll_class()
    heard = simulate(only: [], () => tasks.map(bag_owners, name => send(name, "HOLD 1")))
    listing = send("staff", "HOLDS")
    expect heard.sorted() == ["OK 1\nHELD 1 {time_in(listing)}", "OK 2", "OK 3"]
    for at, name in bag_owners { expect listing.contains("PLACE 1 {name} {heard[at][3..4]}") }
  })
}

test "of a hold and a sale to someone else that arrive together, just one succeeds" {
  with_server(() => {
    _ = enroll_class()
    (ann, till) = simulate(
      only: [],
      () => tasks.all(() => send("ann", "HOLD 1"), () => send("staff", "SELL 1 bo")),
    )

    if till == "OK" {
      expect ann.contains("ERR sold ") and not ann.contains("HELD")
      expect send("staff", "HOLDS") == "OK"
    } else {
      expect till.starts_with("ERR held ") and ann == "OK 1\nHELD 1 {time_in(ann)}"
    }
  })
}

test "when a student and staff release a hold at once, only that one ends" {
  with_server(() => {
    _ = enroll_class()
    _ = line_up()
    (ann, till) = simulate(
      only: [],
      () => tasks.all(() => send("ann", "RELEASE 1"), () => send("staff", "RELEASE 1 ann")),
    )

    expect ann.starts_with("OK") != (till == "OK")
    expect "{ann}{receive("ann")}".count("RELEASED 1") == 1
    expect send("staff", "HOLDS") == "PLACE 1 bo 1 {time_in(receive("bo"))}\nPLACE 1 cy 2\nOK"
  })
}

test "whatever fails as a hold is passed on, what anyone was told stays true" {
  with_server(() => {
    _ = enroll_class()
    until = line_up()
    (reply, ann, bo) =
      simulate(() => (send("staff", "RELEASE 1 ann"), receive("ann"), receive("bo")))

    restart_after(:power_loss)
    listing = send("till", "HOLDS")
    if listing == "PLACE 1 ann 1 {until}\nPLACE 1 bo 2\nPLACE 1 cy 3\nOK" {
      expect reply != "OK" and not ann.contains("RELEASED") and not bo.contains("HELD")
    } else {
      expect listing == "PLACE 1 bo 1 {time_in(listing)}\nPLACE 1 cy 2\nOK"
      expect not bo.contains("HELD") or time_in(bo) == time_in(listing)
    }
  })
}
