// These tests run the real main on a simulated network, disk and clock.
import tasks
import server/scenarios {
  checkpoint, close, kill, move_clock, run_command, send_sigterm, set_disk_fault, start, wait,
  write_bytes,
}
import ./scenes/class {
  bag_offer, bag_owners, enroll_class, expect_news, hold, line_up, offer_to, offer_wool, wool_offer,
}
import ./scenes/mats { enroll_with_mat, mat_offer, publish, subscribe_mat }
import ./scenes/steps {
  Crash, enroll, hang_up, is_term_after, moment_of, news_at_sign_in, receive, refusal, reissue,
  restart_after, send, server_time, sign_in_staff, staff_token, time_in,
}

with scenarios

// Starts the server, and signs in on the connection "staff".
pub fn with_server(scene: fn()) {
  scenarios.run(
    main,
    settings: ["STAFF_TOKENS=meg:{staff_token}", "--listen", "127.0.0.1:8090"],
    () => {
      sign_in_staff("staff")
      scene()
    },
  )
}

// ## Offers

test "a student may listen for hours, and doesn't delay a shutdown" {
  with_server(() => {
    _ = enroll_with_mat("ann")
    expect send("stranger", "PING") == "OK"
    wait(5h, jumps: 10)
    expect receive("stranger") == "BYE idle"
    publish(1)
    expect receive("ann") == mat_offer(1)

    since = checkpoint()
    send_sigterm()
    expect since.exit_codes() == [0]
    expect checkpoint().at - since.at < 1_000
    expect receive("ann") == "BYE stopping"
  })
}

// ## Holds

test "students join a line in order, and each sees only their own place" {
  with_server(() => {
    _ = enroll_class()
    since = server_time()
    until = line_up()
    expect is_term_after(until, 48h, since)
    expect send("bo", "HOLD 1") == "OK 2" and send("ann", "HOLD 1") == "OK 1"
    expect refusal("di", "HOLD 1") == "not_offered" and refusal("di", "HOLD 9") == "no_remnant"

    expect send("staff", "HOLDS") == "PLACE 1 ann 1 {until}\nPLACE 1 bo 2\nPLACE 1 cy 3\nOK"
    expect send("ann", "HOLDS") == "PLACE 1 ann 1 {until}\nOK"
    expect send("bo", "HOLDS") == "PLACE 1 bo 2\nOK"
    expect send("di", "HOLDS") == "OK"
    expect refusal("stranger", "HOLDS") == "staff_only"
    for client in ["staff", "stranger"] {
      for request in ["HOLD 1", "RELEASE 1"] { expect refusal(client, request) == "students_only" }
    }
  })
}

test "someone who was only waiting may join again, and a line survives a crash" {
  with_server(() => {
    sign_ins = enroll_class()
    until = line_up()
    expect refusal("di", "RELEASE 1") == "not_in_line"
    expect send("bo", "RELEASE 1") == "OK"
    expect send("bo", "HOLD 1") == "OK 3"
    expect send("cy", "UNSUBSCRIBE bag") == "OK"
    _ = reissue("bo")

    restart_after(each(Crash.all))
    expect send("till", "HOLDS") == "PLACE 1 ann 1 {until}\nPLACE 1 cy 2\nPLACE 1 bo 3\nOK"
    expect send("phone", sign_ins["ann"]) == "OK\n{bag_offer(1)}\nHELD 1 {until}"
  })
}

test "a student may be in five lines, and has one turn at each remnant" {
  with_server(() => {
    _ = enroll_class()
    for id in 2..=7 { offer_to(bag_owners, id) }
    for id in 2..=6 { _ = hold("ann", id) }
    expect refusal("ann", "HOLD 7") == "too_many_holds"
    expect send("ann", "HOLD 2") == "OK 1"
    expect send("ann", "RELEASE 2") == "OK\nRELEASED 2"
    _ = hold("ann", 7)
    expect refusal("ann", "HOLD 2") == "had_turn"
    expect send("staff", "SELL 2") == "OK"
    expect receive("cy") == "SOLD 2"

    // Waiting in a line counts too.
    for id in 3..=7 { expect send("cy", "HOLD {id}") == "OK 2" }
    expect refusal("cy", "HOLD 1") == "too_many_holds"
  })
}

test "only staff end another's hold, and a held remnant is sold only to its holder" {
  with_server(() => {
    _ = enroll_class()
    until = line_up()
    expect refusal("staff", "SELL 1") == "held" and refusal("staff", "SELL 1 bo") == "held"
    expect refusal("staff", "SELL 1 zed") == "no_student"
    for name in ["bo", "zed"] { expect refusal("staff", "RELEASE 1 {name}") == "not_holder" }
    for client in ["di", "ann", "stranger"] {
      for request in ["RELEASE 1 ann", "SELL 1 ann"] {
        expect refusal(client, request) == "staff_only"
      }
    }

    expect send("staff", "STOCK") == "REMNANT 1 linen-1 900x600 plain\nOK"
    expect time_in(send("staff", "HOLDS")) == until
    expect_news("")

    expect send("staff", "SELL 1 ann") == "OK"
    expect_news("SOLD 1")
    expect send("staff", "HOLDS") == "OK"
  })
}

test "when staff release a hold the next begins, and a repeat doesn't end that one" {
  with_server(() => {
    sign_ins = enroll_class()
    _ = line_up()
    wait(10s)
    since = server_time()
    expect send("staff", "RELEASE 1 ann") == "OK"
    until = time_in(send("staff", "HOLDS"))
    expect is_term_after(until, 48h, since)
    expect receive("ann") == "RELEASED 1"
    expect receive("bo") == "HELD 1 {until}" and receive("cy") == ""
    expect send("phone", sign_ins["ann"]) == "OK\n{bag_offer(1)}\nRELEASED 1"
    expect refusal("ann", "HOLD 1") == "had_turn"
    expect refusal("staff", "RELEASE 1 ann") == "not_holder"
    expect send("staff", "HOLDS") == "PLACE 1 bo 1 {until}\nPLACE 1 cy 2\nOK"

    expect send("staff", "SELL 1 bo") == "OK"
    for name in ["ann", "phone", "bo", "cy"] { expect receive(name) == "SOLD 1" }
    for name in ["ann", "bo"] { expect send("{name}-later", sign_ins[name]) == "OK\nSOLD 1" }
  })
}

test "an unheld remnant sells to any student, and a bad number is the first thing refused" {
  with_server(() => {
    _ = enroll_class()
    expect refusal("staff", "RELEASE 1 ann") == "not_holder"
    expect refusal("staff", "SELL 1 zed") == "no_student"
    expect send("staff", "SELL 1 di") == "OK"
    expect receive("bo") == "SOLD 1"
    for (id, code) in [(1, "sold"), (0, "no_remnant"), (2, "no_remnant")] {
      for word in ["SELL", "RELEASE"] { expect refusal("staff", "{word} {id} zed") == code }
      for name in ["bo", "di"] {
        for word in ["HOLD", "RELEASE"] { expect refusal(name, "{word} {id}") == code }
      }
    }
  })
}

fn start_with_term(seconds: Int) {
  start(["--listen", "127.0.0.1:8090", "--hold-seconds", "{seconds}"])
}

test "a new term is for the holds that begin from then on" {
  with_server(() => {
    sign_ins = enroll_class()
    until = line_up()
    seconds = each(60, 2_592_000)
    start_with_term(seconds)
    sign_in_staff("till")
    expect time_in(send("till", "HOLDS")) == until

    since = server_time()
    _ = send("phone", "{sign_ins["ann"]}\nRELEASE 1")
    listing = send("till", "HOLDS")
    expect listing == "PLACE 1 bo 1 {time_in(listing)}\nPLACE 1 cy 2\nOK"
    expect is_term_after(time_in(listing), Duration.from_seconds(seconds), since)
  })
}

// Restarts the server with this term, and signs everyone in again on their usual connection.
fn restart_class(sign_ins: Map<Text, Text>, seconds: Int) {
  start_with_term(seconds)
  close("staff")
  sign_in_staff("staff")
  for name, sign_in in sign_ins {
    close(name)
    expect send(name, sign_in).starts_with("OK")
  }
}

test "each hold lapses in turn with no request, and then anyone may buy" {
  with_server(() => {
    restart_class(enroll_class(), 5)
    var until = moment_of(line_up())
    for (holder, next) in [("ann", some("bo")), ("bo", some("cy")), ("cy", none)] {
      expect write_bytes(holder, "", until - server_time() - 50ms).bytes() == ""
      expect write_bytes(holder, "", 1s).bytes() == "RELEASED 1\n"
      name = next else break
      heard = write_bytes(name, "", 500ms).bytes().utf8_lossy()
      expect heard == "HELD 1 {time_in(heard)}\n" and is_term_after(time_in(heard), 5s, until)
      until = moment_of(time_in(heard))
    }

    expect send("staff", "SELL 1 ann") == "OK"
  })
}

test "a hold runs down while the server is stopped, and the next begins once it's running" {
  with_server(() => {
    sign_ins = enroll_class()
    restart_class(sign_ins, 2)
    _ = line_up()
    kill()
    wait(7s)
    since = server_time()
    start_with_term(60)
    started = server_time()
    expect send("phone", "{sign_ins["ann"]}\nPING") == "OK\n{bag_offer(1)}\nRELEASED 1\nOK"
    wait(5s)
    heard = send("tablet", sign_ins["bo"])
    expect heard == "OK\n{bag_offer(1)}\nHELD 1 {time_in(heard)}"
    expect since + 60s <= moment_of(time_in(heard)) < started + 61s
    sign_in_staff("till")
    expect refusal("till", "SELL 1 ann") == "held"
  })
}

test "a request that comes before the timer finds that the hold has lapsed" {
  with_server(() => {
    _ = enroll_class()
    _ = line_up()
    for id in 2..=6 { offer_to(bag_owners, id) }
    for id in 2..=5 { _ = hold("ann", id) }
    (client, request, reply) = each(
      ("ann", "HOLD 1", "ERR had_turn "),
      ("ann", "HOLD 6", "OK 1"),
      ("ann", "RELEASE 1", "ERR not_in_line "),
      ("cy", "HOLD 1", "OK 2"),
      ("cy", "HOLDS", "PLACE 1 cy 2\nOK"),
      ("staff", "HOLDS", "PLACE 1 bo 1 "),
      ("staff", "RELEASE 1 ann", "ERR not_holder "),
      ("staff", "SELL 1 ann", "ERR held "),
      ("staff", "SELL 1 bo", "OK"),
      ("staff", "SELL 2", "OK"),
      ("staff", "SELLPART 1 100 ann", "ERR held "),
      ("staff", "SELLPART 1 100 bo", "OK 7"),
      ("staff", "SELLPART 2 100", "OK 7"),
    )

    wait(server_time().round_up(1s) - server_time() + 200ms)
    move_clock(49h)
    expect send(client, request).starts_with(reply)
  })
}

test "the next hold loses no time while a lapse can't be saved" {
  with_server(() => {
    sign_ins = enroll_class()
    restart_class(sign_ins, 5)
    _ = line_up()
    set_disk_fault(:full)
    wait(20s)
    expect refusal("staff", "HOLDS") == "unavailable" and refusal("staff", "SELL 1 ann") == "held"
    expect send("phone", sign_ins["ann"]) == "OK\n{bag_offer(1)}"

    since = server_time()
    set_disk_fault(:ok)
    wait(2s)
    listing = send("staff", "HOLDS")
    expect listing == "PLACE 1 bo 1 {time_in(listing)}\nPLACE 1 cy 2\nOK"
    expect is_term_after(time_in(listing), 5s, since)
    expect receive("ann") == "RELEASED 1" and receive("phone") == "RELEASED 1"
  })
}

test "a connection that's behind hears that its hold was released before it hears of the sale" {
  with_server(() => {
    sign_ins = enroll_class()
    _ = hold("ann", 1)
    expect send("slow", sign_ins["ann"]).contains("HELD 1 ")
    pieces = " {"p".repeat(40)}:1x1:free".repeat(100)
    for id in 2..=16 {
      expect send("staff", "PUBLISH scrap-{id} 10x10 plain") == "OK {id}"
    }

    expect send("ann", "SUBSCRIBE quilt{pieces}").count("OFFER") == 16

    expect send("staff", "RELEASE 1 ann\nSELL 1") == "OK\nOK"
    expect receive("ann") == "RELEASED 1\nSOLD 1"
    expect send("ann", "ACK 1") == "OK"
    expect receive("slow").ends_with("END\nRELEASED 1\nSOLD 1")
  })
}

test "news of a hold doesn't wait for an offer that can't be saved" {
  with_server(() => {
    sign_ins = enroll_class()
    until = hold("ann", 1)
    hang_up("ann")
    offer_to(["bo", "cy"], 2)
    set_disk_fault(:full)
    expect send("ann", sign_ins["ann"]) == "OK\nHELD 1 {until}"
    set_disk_fault(:ok)
    expect send("staff", "RELEASE 1 ann") == "OK"
    expect write_bytes("ann", "", 1s).bytes() == "{bag_offer(1)}\n{bag_offer(2)}\nRELEASED 1\n"
  })
}

test "the server doesn't start with a term that's out of range" {
  scenarios.run(main, autostart: false, settings: ["STAFF_TOKENS=meg:{staff_token}"], () => {
    for seconds in ["0", "-1", "2592001", "1.5", "2h", "''", "99999999999999999999"] {
      result = run_command("--listen 127.0.0.1:8090 --hold-seconds {seconds}")
      expect result.exit_code == 2 and result.stderr.contains("--hold-seconds")
    }
  })
}

// ## Selling a part

test "a part is sold like the whole, and the rest is offered with the flaws that are on it" {
  with_server(() => {
    _ = offer_wool("900x1500 one-way 30x30@800,100 20x20@500,900 10x10@0,700")
    rest = "900x1000 one-way 20x20@500,400 10x10@0,200"
    expect send("staff", "SELLPART 2 500") == "OK 3"
    expect send("staff", "STOCK") == "REMNANT 3 wool {rest}\nOK"
    expect_news("SOLD 2\nOFFER bag 3 wool {rest}\nCUT body 400x400@11,0 straight\nEND")
  })
}

test "no piece is laid on what's left of a flaw that was cut through" {
  with_server(() => {
    _ = offer_wool("400x1000 plain 400x20@0,490")
    expect send("staff", "SELLPART 2 500") == "OK 3"
    expect_news(
      "SOLD 2\nOFFER bag 3 wool 400x500 plain 400x10@0,0\nCUT body 400x400@0,11 straight\nEND"
    )
  })
}

test "part of a held remnant is sold only to its holder, and the rest has no line or turns" {
  with_server(() => {
    _ = offer_wool("900x1000 one-way 20x20@500,400 10x10@0,200")
    _ = hold("ann", 2)
    expect send("ann", "RELEASE 2") == "OK\nRELEASED 2"
    _ = hold("bo", 2)
    expect send("cy", "HOLD 2") == "OK 2"
    for buyer in ["", "cy"] { expect refusal("staff", "SELLPART 2 450 {buyer}") == "held" }
    expect refusal("staff", "SELLPART 2 450 zed") == "no_student"

    expect send("staff", "SELLPART 2 450 bo") == "OK 3"
    expect send("staff", "STOCK\nHOLDS") == "REMNANT 3 wool 900x550 one-way\nOK\nOK"
    expect_news("SOLD 2\n{wool_offer(3, "900x550 one-way")}")
    _ = hold("cy", 3)
    expect send("ann", "HOLD 3") == "OK 2" and send("bo", "HOLD 3") == "OK 3"
  })
}

test "a part sale's refusals come in order and change nothing, and a repeat cuts nothing" {
  with_server(() => {
    _ = offer_wool("900x1000 one-way")
    expect send("staff", "SELLPART 2 450 bo") == "OK 3"
    expect_news("SOLD 2\n{wool_offer(3, "900x550 one-way")}")
    until = hold("cy", 3)
    for (words, code) in [
      ("2 450 bo", "sold"),
      ("2 1000 zed", "sold"),
      ("99 100", "no_remnant"),
      ("3 550 cy", "nothing_left"),
      ("3 551 cy", "nothing_left"),
      ("3 550", "held"),
      ("3 550 zed", "no_student"),
      ("99 0", "bad_size"),
      ("3 1.5 cy", "bad_size"),
      ("3 100001 cy", "bad_size"),
      ("3", "arguments"),
    ] {
      expect refusal("staff", "SELLPART {words}") == code
    }

    for client in ["ann", "stranger"] { expect refusal(client, "SELLPART 3 100") == "staff_only" }

    expect send("staff", "HOLDS") == "PLACE 3 cy 1 {until}\nOK"
    expect send("staff", "STOCK") == "REMNANT 3 wool 900x550 one-way\nOK"
    expect_news("")
    expect send("staff", "SELLPART 3 549 cy") == "OK 4"
  })
}

test "a part sale survives a crash, and a student who was away hears of it and of the rest" {
  with_server(() => {
    sign_ins = offer_wool("900x550 one-way")
    _ = hold("cy", 2)
    close("ann")
    expect write_bytes("staff", "SELLPART 2 150 cy\n", 100ms).bytes() == "OK 3\n"
    restart_after(each(Crash.all))
    expect send("till", "STOCK\nHOLDS") == "REMNANT 3 wool 900x400 one-way\nOK\nOK"
    expect refusal("till", "SELLPART 2 150 cy") == "sold"
    expect refusal("till", "PUBLISH wool 10x10 plain") == "exists"
    expect send("phone", sign_ins["ann"]) == "OK\nSOLD 2\n{wool_offer(3, "900x400 one-way")}"
  })
}

test "a rest that's too short for any project is on sale, and keeps its name" {
  with_server(() => {
    _ = offer_wool("900x400 one-way")
    expect send("staff", "SELLPART 2 1") == "OK 3"
    expect_news("SOLD 2")
    expect send("staff", "SELLPART 3 398") == "OK 4"
    expect_news("")
    expect send("staff", "STOCK") == "REMNANT 4 wool 900x1 one-way\nOK"
    expect refusal("staff", "PUBLISH wool 10x10 plain") == "exists"
  })
}

test "a part can be sold from a full stock, by a holder who is in five lines" {
  with_server(() => {
    _ = enroll_class()
    for id in 2..=5 { offer_to(bag_owners, id) }
    for id in 1..=5 { _ = hold("ann", id) }
    for id in 6..=2_000 {
      expect send("staff", "PUBLISH scrap-{id} 1x1 plain") == "OK {id}"
    }

    expect refusal("staff", "PUBLISH extra 1x1 plain") == "too_many_remnants"

    expect send("staff", "SELLPART 3 100 ann") == "OK 2001"
    expect send("staff", "STOCK").count("REMNANT") == 2_000
    expect_news("SOLD 3\nOFFER bag 2001 linen-3 900x500 plain\nCUT body 400x400@0,0 straight\nEND")
    _ = hold("ann", 2001)
  })
}

// ## Races and failures

test "students who ask at once get different places, and just one of them holds" {
  with_server(() => {
    _ = enroll_class()
    heard = simulate(only: [], () => tasks.map(bag_owners, name => send(name, "HOLD 1")))
    listing = send("staff", "HOLDS")
    expect heard.sorted() == ["OK 1\nHELD 1 {time_in(listing)}", "OK 2", "OK 3"]
    for at, name in bag_owners { expect listing.contains("PLACE 1 {name} {heard[at][3..4]}") }
  })
}

test "of a hold and a sale to someone else that arrive together, just one succeeds" {
  with_server(() => {
    _ = enroll_class()
    (ann, till) = simulate(
      only: [],
      () => tasks.all(() => send("ann", "HOLD 1"), () => send("staff", "SELL 1 bo")),
    )

    if till == "OK" {
      expect ann.contains("ERR sold ") and not ann.contains("HELD")
      expect send("staff", "HOLDS") == "OK"
    } else {
      expect till.starts_with("ERR held ") and ann == "OK 1\nHELD 1 {time_in(ann)}"
    }
  })
}

test "when a student and staff release a hold at once, only that one ends" {
  with_server(() => {
    _ = enroll_class()
    _ = line_up()
    (ann, till) = simulate(
      only: [],
      () => tasks.all(() => send("ann", "RELEASE 1"), () => send("staff", "RELEASE 1 ann")),
    )

    expect ann.starts_with("OK") != (till == "OK")
    expect "{ann}{receive("ann")}".count("RELEASED 1") == 1
    expect send("staff", "HOLDS") == "PLACE 1 bo 1 {time_in(receive("bo"))}\nPLACE 1 cy 2\nOK"
  })
}

test "whatever fails as a hold is passed on, what anyone was told stays true" {
  with_server(() => {
    _ = enroll_class()
    until = line_up()
    (reply, ann, bo) =
      simulate(() => (send("staff", "RELEASE 1 ann"), receive("ann"), receive("bo")))

    restart_after(:power_loss)
    listing = send("till", "HOLDS")
    if listing == "PLACE 1 ann 1 {until}\nPLACE 1 bo 2\nPLACE 1 cy 3\nOK" {
      expect reply != "OK" and not ann.contains("RELEASED") and not bo.contains("HELD")
    } else {
      expect listing == "PLACE 1 bo 1 {time_in(listing)}\nPLACE 1 cy 2\nOK"
      expect not bo.contains("HELD") or time_in(bo) == time_in(listing)
    }
  })
}

test "when three tills sell part of a remnant at once, it's cut once" {
  with_server(() => {
    _ = offer_wool("900x1000 plain")
    for till in 0..3 { sign_in_staff("till-{till}") }
    replies = simulate(
      only: [],
      () => tasks.map_index(3, till => send("till-{till}", "SELLPART 2 {till + 1}00")),
    )

    rejection = "ERR sold that remnant has been sold"
    expect replies.sorted() == [rejection, rejection, "OK 3"]
    winner = replies.find("OK 3") else panic("one till got OK")
    rest = "900x{9 - winner}00 plain"
    expect send("staff", "STOCK") == "REMNANT 3 wool {rest}\nOK"
    expect_news("SOLD 2\n{wool_offer(3, rest)}")
  })
}

test "nobody can take the name of a remnant as part of it is sold" {
  with_server(() => {
    expect send("staff", "PUBLISH wool 900x1000 plain") == "OK 1"
    sign_in_staff("till")
    replies = simulate(
      only: [],
      () => tasks.all(
        () => send("staff", "SELLPART 1 400"),
        () => send("till", "PUBLISH wool 10x10 plain"),
      ),
    )

    expect replies == ("OK 2", "ERR exists that name is in use")
  })
}

test "whatever fails during a part sale, all of it is saved or none, and a repeat cuts once" {
  with_server(() => {
    sign_ins = offer_wool("900x1000 plain")
    until = hold("ann", 2)
    (reply, heard) = simulate(() => (send("staff", "SELLPART 2 400 ann"), receive("bo")))

    restart_after(:power_loss)
    listing = send("till", "STOCK\nHOLDS")
    with_rest = "REMNANT 3 wool 900x600 plain\nOK\nOK"
    if listing == with_rest {
      expect not reply.starts_with("ERR unavailable ")
      expect refusal("till", "SELLPART 2 400 ann") == "sold"
    } else {
      expect listing == "REMNANT 2 wool 900x1000 plain\nOK\nPLACE 2 ann 1 {until}\nOK"
      expect not reply.starts_with("OK")
        and not heard.contains("SOLD")
        and not heard.contains("OFFER")
      expect send("till", "SELLPART 2 400 ann") == "OK 3"
    }

    expect send("till", "STOCK\nHOLDS") == with_rest
    expect news_at_sign_in("phone", sign_ins["bo"]) == "SOLD 2\n{wool_offer(3, "900x600 plain")}"
  })
}

test "a shutdown doesn't wait for the rest of a long search" {
  with_server(() => {
    for id in 1..=100 { publish(id) }
    _ = enroll("ann")
    set_disk_fault(:slow(1s))
    expect send("ann", subscribe_mat) == "OK"
    since = checkpoint()
    send_sigterm()
    expect since.exit_codes() == [0]
    expect receive("ann").ends_with("{mat_offer(16)}\nBYE stopping")
  })
}
