// These tests run the real main on a simulated network, disk and clock.
import tasks
import server/scenarios {
  checkpoint, close, kill, move_clock, power_loss, run_command, send_sigterm, set_disk_fault, start,
  wait, write_bytes,
}
import ./scenes/class {
  bag_offer, bag_owners, enroll_class, expect_news, hold, line_up, offer_to, offer_wool, wool_offer,
}
import ./scenes/mats { enroll_and_offer, enroll_with_mat, mat_offer, publish, subscribe_mat }
import ./scenes/steps {
  Crash, enroll, hang_up, is_term_after, moment_of, receive, refusal, reissue, restart,
  restart_after, send, server_time, sign_in_staff, staff_token, stall, subscribe_long_listing,
  time_in,
}

with scenarios

// Starts the server, and signs in on the connection "staff".
pub fn with_server(scene: fn()) {
  scenarios.run(
    main,
    settings: ["STAFF_TOKENS=meg:{staff_token}", "--listen", "127.0.0.1:8090"],
    () => {
      sign_in_staff("staff")
      scene()
    },
  )
}

test "a published remnant survives a power failure, and isn't published twice" {
  with_server(() => {
    expect send("staff", "PUBLISH linen 900x1200 plain") == "OK 1"
    restart_after(:power_loss)
    expect send("till", "PUBLISH linen 900x1200 plain") == "ERR exists that name is in use"
    expect send("till", "PUBLISH owls 900x1200 one-way") == "OK 2"
  })
}

test "a write to a full disk is refused, and works once there's room" {
  with_server(() => {
    set_disk_fault(:full)
    expect send("staff", "PUBLISH linen 9x9 plain").starts_with("ERR unavailable ")
    set_disk_fault(:ok)
    expect send("staff", "PUBLISH linen 9x9 plain") == "OK 1"
  })
}

test "after a failed sync the client is told that it's unsure, and a repeat publishes once" {
  with_server(() => {
    set_disk_fault(:error)
    expect send("staff", "PUBLISH linen 9x9 plain")
      == "ERR unsure that may or may not have been saved"
    if each(false, true) { power_loss() }
    set_disk_fault(:ok)
    restart()
    _ = send("till", "PUBLISH linen 9x9 plain")
    expect send("till", "STOCK") == "REMNANT 1 linen 9x9 plain\nOK"
  })
}

test "a sold remnant leaves the stock, and its name can be used again" {
  with_server(() => {
    expect send("staff", "PUBLISH linen 900x1200 plain") == "OK 1"
    expect send("staff", "SELL 2") == "ERR no_remnant no remnant has that number"
    expect send("staff", "SELL 1") == "OK"
    expect send("staff", "PUBLISH linen 500x600 one-way 2x3@4,5") == "OK 2"
    expect send("staff", "STOCK") == "REMNANT 2 linen 500x600 one-way 2x3@4,5\nOK"
  })
}

test "when three tills sell a remnant at once, only one succeeds" {
  with_server(() => {
    expect send("staff", "PUBLISH linen 9x9 plain") == "OK 1"
    for till in 0..3 { sign_in_staff("till-{till}") }
    replies = simulate(only: [], () => tasks.map_index(3, till => send("till-{till}", "SELL 1")))
    rejection = "ERR sold that remnant has been sold"
    expect replies.sorted() == [rejection, rejection, "OK"]
  })
}

test "a student may have 20 projects" {
  with_server(() => {
    _ = enroll("ann")
    for number in 1..=20 {
      expect send("ann", "SUBSCRIBE mat-{number} top:9x9:free") == "OK"
    }

    expect send("ann", "SUBSCRIBE mat-21 top:9x9:free").starts_with("ERR too_many_projects ")
  })
}

// ## Offers

test "a remnant is announced only to the students whose pieces fit on it" {
  with_server(() => {
    for name in ["ann", "bo", "cy"] { _ = enroll(name) }
    expect send("ann", "SUBSCRIBE belt band:100x800:free") == "OK"
    expect send("bo", "SUBSCRIBE tie blade:100x800:grain") == "OK"
    expect send("cy", "SUBSCRIBE runner top:900x200:grain") == "OK"

    expect send("staff", "PUBLISH linen 900x200 plain 10x10@400,20") == "OK 1"
    expect receive("ann")
      == "OFFER belt 1 linen 900x200 plain 10x10@400,20\nCUT band 800x100@0,31 turned\nEND"
    expect receive("bo") == "" and receive("cy") == ""

    expect send("staff", "PUBLISH owls 900x200 one-way") == "OK 2"
    expect receive("cy") == "OFFER runner 2 owls 900x200 one-way\nCUT top 900x200@0,0 straight\nEND"
    expect receive("ann") == "" and receive("bo") == ""
  })
}

test "a new project is tried on all that's for sale, before the next request is answered" {
  with_server(() => {
    for id in 1..=40 { publish(id) }
    expect send("staff", "SELL 1") == "OK"
    _ = enroll("ann")
    offers = List.filled_by(39, at => mat_offer(at + 2)).join("\n")
    expect send("ann", "{subscribe_mat}\nPING") == "OK\n{offers}\nOK"
  })
}

test "a student who comes back is offered what's still for sale" {
  with_server(() => {
    sign_in = enroll_with_mat("ann")
    hang_up("ann")
    for id in 1..=2 { publish(id) }
    expect send("staff", "SELL 1") == "OK"
    expect send("ann", sign_in) == "OK\n{mat_offer(2)}"
  })
}

test "each of a student's connections follows the changes to their projects" {
  with_server(() => {
    expect send("phone", enroll("ann")) == "OK"
    publish(1)
    expect send("ann", "SUBSCRIBE mat top:10x10:grain") == "OK"
    expect send("ann", "UNSUBSCRIBE mat\n{subscribe_mat}") == "OK\nOK\n{mat_offer(1)}"
    expect receive("phone") == mat_offer(1)

    expect send("ann", "UNSUBSCRIBE mat") == "OK"
    publish(2)
    expect receive("ann") == "" and receive("phone") == ""
  })
}

test "a student may listen for hours, and doesn't delay a shutdown" {
  with_server(() => {
    _ = enroll_with_mat("ann")
    expect send("stranger", "PING") == "OK"
    wait(5h, jumps: 10)
    expect receive("stranger") == "BYE idle"
    publish(1)
    expect receive("ann") == mat_offer(1)

    since = checkpoint()
    send_sigterm()
    expect since.exit_codes() == [0]
    expect checkpoint().at - since.at < 1_000
    expect receive("ann") == "BYE stopping"
  })
}

// ## Sales

test "everyone who was offered a remnant hears once that it's sold, and nobody else does" {
  with_server(() => {
    for name in ["ann", "bo"] { _ = enroll_with_mat(name) }
    _ = enroll("cy")
    expect send("cy", "SUBSCRIBE rug top:99x99:free") == "OK"
    publish(1)
    expect receive("ann") == mat_offer(1) and receive("bo") == mat_offer(1)
    expect send("ann", "SUBSCRIBE patch top:1x1:free").starts_with("OK\nOFFER patch 1 ")
    expect send("bo", "UNSUBSCRIBE mat") == "OK"

    expect send("staff", "SELL 1") == "OK"
    expect receive("ann") == "SOLD 1" and receive("bo") == "SOLD 1" and receive("cy") == ""
  })
}

test "a sale is announced at each sign-in, even after a power failure, until it's acknowledged" {
  with_server(() => {
    sign_in = enroll_and_offer("ann")
    expect send("ann", "ACK 1") == "ERR not_sold no remnant with that number has been sold"
    restart_after(:power_loss)
    expect send("till", "SELL 1") == "OK"

    expect send("monday", sign_in) == "OK\nSOLD 1"
    expect send("tuesday", "{sign_in}\nACK 1\nACK 1") == "OK\nSOLD 1\nOK\nOK"
    expect send("wednesday", sign_in) == "OK"
  })
}

test "on a full disk a new offer waits, but sales are announced and requests answered" {
  with_server(() => {
    sign_in = enroll_and_offer("ann")
    hang_up("ann")
    expect send("staff", "SELL 1") == "OK"
    publish(2)

    set_disk_fault(:full)
    expect send("ann", sign_in) == "OK\nSOLD 1"
    expect send("ann", "PING") == "OK"
    set_disk_fault(:ok)
    expect receive("ann") == mat_offer(2)
  })
}

// Leaves Ann with an offer of remnant 1 on record, and one of remnant 2 that waits for a retry.
fn delay_an_offer() {
  sign_in = enroll_and_offer("ann")
  hang_up("ann")
  publish(2)
  set_disk_fault(:full)
  expect send("ann", sign_in) == "OK"
  set_disk_fault(:ok)
}

type News = sale | new_token | offer

test "each kind of news arrives on time, even during a wait for a retry or half a line" {
  with_server(() => {
    delay_an_offer()
    var delayed = "{mat_offer(1)}\n{mat_offer(2)}\n"
    if each(false, true) {
      expect write_bytes("ann", "", 6s).bytes() == delayed
      delayed = ""
    }

    expect write_bytes("ann", each("", "PI"), 100ms).bytes() == ""
    match each(News.all) {
      :sale => {
        expect send("staff", "SELL 1") == "OK"
        expect write_bytes("ann", "", 1s).bytes()
          == "SOLD 1\n{delayed.trim_prefix("{mat_offer(1)}\n")}"
      }
      :new_token => {
        _ = reissue("ann")
        expect write_bytes("ann", "", 1s).bytes() == "BYE bad_token\n"
      }
      :offer => {
        publish(3)
        limit = if delayed == "" { 1s } else { 6s }
        expect write_bytes("ann", "", limit).bytes() == "{delayed}{mat_offer(3)}\n"
      }
    }
  })
}

test "lines are read as usual while an offer waits for a retry" {
  with_server(() => {
    delay_an_offer()
    set_disk_fault(:full)
    expect write_bytes("ann", "PING\nPING\nPI", 1s).bytes() == "OK\nOK\n"
    wait(6s)
    expect send("ann", "NG\nPING") == "OK\nOK"
    (size, goodbye) = each((2, "BYE idle\n"), (9_000, "BYE too_long\n"))
    expect write_bytes("ann", "x".repeat(size), 40s).bytes() == goodbye
  })
}

// ## Holds

test "students join a line in order, and each sees only their own place" {
  with_server(() => {
    _ = enroll_class()
    since = server_time()
    until = line_up()
    expect is_term_after(until, 48h, since)
    expect send("bo", "HOLD 1") == "OK 2" and send("ann", "HOLD 1") == "OK 1"
    expect refusal("di", "HOLD 1") == "not_offered" and refusal("di", "HOLD 9") == "no_remnant"

    expect send("staff", "HOLDS") == "PLACE 1 ann 1 {until}\nPLACE 1 bo 2\nPLACE 1 cy 3\nOK"
    expect send("ann", "HOLDS") == "PLACE 1 ann 1 {until}\nOK"
    expect send("bo", "HOLDS") == "PLACE 1 bo 2\nOK"
    expect send("di", "HOLDS") == "OK"
    expect refusal("stranger", "HOLDS") == "staff_only"
    for client in ["staff", "stranger"] {
      for request in ["HOLD 1", "RELEASE 1"] { expect refusal(client, request) == "students_only" }
    }
  })
}

test "someone who was only waiting may join again, and a line survives a crash" {
  with_server(() => {
    sign_ins = enroll_class()
    until = line_up()
    expect refusal("di", "RELEASE 1") == "not_in_line"
    expect send("bo", "RELEASE 1") == "OK"
    expect send("bo", "HOLD 1") == "OK 3"
    expect send("cy", "UNSUBSCRIBE bag") == "OK"
    _ = reissue("bo")

    restart_after(each(Crash.all))
    expect send("till", "HOLDS") == "PLACE 1 ann 1 {until}\nPLACE 1 cy 2\nPLACE 1 bo 3\nOK"
    expect send("phone", sign_ins["ann"]) == "OK\n{bag_offer(1)}\nHELD 1 {until}"
  })
}

test "a student may be in five lines, and has one turn at each remnant" {
  with_server(() => {
    _ = enroll_class()
    for id in 2..=7 { offer_to(bag_owners, id) }
    for id in 2..=6 { _ = hold("ann", id) }
    expect refusal("ann", "HOLD 7") == "too_many_holds"
    expect send("ann", "HOLD 2") == "OK 1"
    expect send("ann", "RELEASE 2") == "OK\nRELEASED 2"
    _ = hold("ann", 7)
    expect refusal("ann", "HOLD 2") == "had_turn"
    expect send("staff", "SELL 2") == "OK"
    expect receive("cy") == "SOLD 2"

    // Waiting in a line counts too.
    for id in 3..=7 { expect send("cy", "HOLD {id}") == "OK 2" }
    expect refusal("cy", "HOLD 1") == "too_many_holds"
  })
}

test "only staff end another's hold, and a held remnant is sold only to its holder" {
  with_server(() => {
    _ = enroll_class()
    until = line_up()
    expect refusal("staff", "SELL 1") == "held" and refusal("staff", "SELL 1 bo") == "held"
    expect refusal("staff", "SELL 1 zed") == "no_student"
    for name in ["bo", "zed"] { expect refusal("staff", "RELEASE 1 {name}") == "not_holder" }
    for client in ["di", "ann", "stranger"] {
      for request in ["RELEASE 1 ann", "SELL 1 ann"] {
        expect refusal(client, request) == "staff_only"
      }
    }

    expect send("staff", "STOCK") == "REMNANT 1 linen-1 900x600 plain\nOK"
    expect time_in(send("staff", "HOLDS")) == until
    expect_news("")

    expect send("staff", "SELL 1 ann") == "OK"
    expect_news("SOLD 1")
    expect send("staff", "HOLDS") == "OK"
  })
}

test "when staff release a hold the next begins, and a repeat doesn't end that one" {
  with_server(() => {
    sign_ins = enroll_class()
    _ = line_up()
    wait(10s)
    since = server_time()
    expect send("staff", "RELEASE 1 ann") == "OK"
    until = time_in(send("staff", "HOLDS"))
    expect is_term_after(until, 48h, since)
    expect receive("ann") == "RELEASED 1"
    expect receive("bo") == "HELD 1 {until}" and receive("cy") == ""
    expect send("phone", sign_ins["ann"]) == "OK\n{bag_offer(1)}\nRELEASED 1"
    expect refusal("ann", "HOLD 1") == "had_turn"
    expect refusal("staff", "RELEASE 1 ann") == "not_holder"
    expect send("staff", "HOLDS") == "PLACE 1 bo 1 {until}\nPLACE 1 cy 2\nOK"

    expect send("staff", "SELL 1 bo") == "OK"
    for name in ["ann", "phone", "bo", "cy"] { expect receive(name) == "SOLD 1" }
    for name in ["ann", "bo"] { expect send("{name}-later", sign_ins[name]) == "OK\nSOLD 1" }
  })
}

test "an unheld remnant sells to any student, and a bad number is the first thing refused" {
  with_server(() => {
    _ = enroll_class()
    expect refusal("staff", "RELEASE 1 ann") == "not_holder"
    expect refusal("staff", "SELL 1 zed") == "no_student"
    expect send("staff", "SELL 1 di") == "OK"
    expect receive("bo") == "SOLD 1"
    for (id, code) in [(1, "sold"), (0, "no_remnant"), (2, "no_remnant")] {
      for word in ["SELL", "RELEASE"] { expect refusal("staff", "{word} {id} zed") == code }
      for name in ["bo", "di"] {
        for word in ["HOLD", "RELEASE"] { expect refusal(name, "{word} {id}") == code }
      }
    }
  })
}

fn start_with_term(seconds: Int) {
  start(["--listen", "127.0.0.1:8090", "--hold-seconds", "{seconds}"])
}

test "a new term is for the holds that begin from then on" {
  with_server(() => {
    sign_ins = enroll_class()
    until = line_up()
    seconds = each(60, 2_592_000)
    start_with_term(seconds)
    sign_in_staff("till")
    expect time_in(send("till", "HOLDS")) == until

    since = server_time()
    _ = send("phone", "{sign_ins["ann"]}\nRELEASE 1")
    listing = send("till", "HOLDS")
    expect listing == "PLACE 1 bo 1 {time_in(listing)}\nPLACE 1 cy 2\nOK"
    expect is_term_after(time_in(listing), Duration.from_seconds(seconds), since)
  })
}

// Restarts the server with this term, and signs everyone in again on their usual connection.
fn restart_class(sign_ins: Map<Text, Text>, seconds: Int) {
  start_with_term(seconds)
  close("staff")
  sign_in_staff("staff")
  for name, sign_in in sign_ins {
    close(name)
    expect send(name, sign_in).starts_with("OK")
  }
}

test "each hold lapses in turn with no request, and then anyone may buy" {
  with_server(() => {
    restart_class(enroll_class(), 5)
    var until = moment_of(line_up())
    for (holder, next) in [("ann", some("bo")), ("bo", some("cy")), ("cy", none)] {
      expect write_bytes(holder, "", until - server_time() - 50ms).bytes() == ""
      expect write_bytes(holder, "", 1s).bytes() == "RELEASED 1\n"
      name = next else break
      heard = write_bytes(name, "", 500ms).bytes().utf8_lossy()
      expect heard == "HELD 1 {time_in(heard)}\n" and is_term_after(time_in(heard), 5s, until)
      until = moment_of(time_in(heard))
    }

    expect send("staff", "SELL 1 ann") == "OK"
  })
}

test "a hold runs down while the server is stopped, and the next begins once it's running" {
  with_server(() => {
    sign_ins = enroll_class()
    restart_class(sign_ins, 2)
    _ = line_up()
    kill()
    wait(7s)
    since = server_time()
    start_with_term(60)
    started = server_time()
    expect send("phone", "{sign_ins["ann"]}\nPING") == "OK\n{bag_offer(1)}\nRELEASED 1\nOK"
    wait(5s)
    heard = send("tablet", sign_ins["bo"])
    expect heard == "OK\n{bag_offer(1)}\nHELD 1 {time_in(heard)}"
    expect since + 60s <= moment_of(time_in(heard)) < started + 61s
    sign_in_staff("till")
    expect refusal("till", "SELL 1 ann") == "held"
  })
}

test "a request that comes before the timer finds that the hold has lapsed" {
  with_server(() => {
    _ = enroll_class()
    _ = line_up()
    for id in 2..=6 { offer_to(bag_owners, id) }
    for id in 2..=5 { _ = hold("ann", id) }
    (client, request, reply) = each(
      ("ann", "HOLD 1", "ERR had_turn "),
      ("ann", "HOLD 6", "OK 1"),
      ("ann", "RELEASE 1", "ERR not_in_line "),
      ("cy", "HOLD 1", "OK 2"),
      ("cy", "HOLDS", "PLACE 1 cy 2\nOK"),
      ("staff", "HOLDS", "PLACE 1 bo 1 "),
      ("staff", "RELEASE 1 ann", "ERR not_holder "),
      ("staff", "SELL 1 ann", "ERR held "),
      ("staff", "SELL 1 bo", "OK"),
      ("staff", "SELL 2", "OK"),
      ("staff", "SELLPART 1 100 ann", "ERR held "),
      ("staff", "SELLPART 1 100 bo", "OK 7"),
      ("staff", "SELLPART 2 100", "OK 7"),
    )

    wait(server_time().round_up(1s) - server_time() + 200ms)
    move_clock(49h)
    expect send(client, request).starts_with(reply)
  })
}

test "the next hold loses no time while a lapse can't be saved" {
  with_server(() => {
    sign_ins = enroll_class()
    restart_class(sign_ins, 5)
    _ = line_up()
    set_disk_fault(:full)
    wait(20s)
    expect refusal("staff", "HOLDS") == "unavailable" and refusal("staff", "SELL 1 ann") == "held"
    expect send("phone", sign_ins["ann"]) == "OK\n{bag_offer(1)}"

    since = server_time()
    set_disk_fault(:ok)
    wait(2s)
    listing = send("staff", "HOLDS")
    expect listing == "PLACE 1 bo 1 {time_in(listing)}\nPLACE 1 cy 2\nOK"
    expect is_term_after(time_in(listing), 5s, since)
    expect receive("ann") == "RELEASED 1" and receive("phone") == "RELEASED 1"
  })
}

test "a connection that's behind hears that its hold was released before it hears of the sale" {
  with_server(() => {
    sign_ins = enroll_class()
    _ = hold("ann", 1)
    expect send("slow", sign_ins["ann"]).contains("HELD 1 ")
    pieces = " {"p".repeat(40)}:1x1:free".repeat(100)
    for id in 2..=16 {
      expect send("staff", "PUBLISH scrap-{id} 10x10 plain") == "OK {id}"
    }

    expect send("ann", "SUBSCRIBE quilt{pieces}").count("OFFER") == 16

    expect send("staff", "RELEASE 1 ann\nSELL 1") == "OK\nOK"
    expect receive("ann") == "RELEASED 1\nSOLD 1"
    expect send("ann", "ACK 1") == "OK"
    expect receive("slow").ends_with("END\nRELEASED 1\nSOLD 1")
  })
}

// Every way in which a connection can tell of a remnant.
type Mention = offer | held | released | place | reply_to_hold

test "a connection that has told of a remnant tells of its sale, whatever another acknowledges" {
  with_server(() => {
    sign_ins = enroll_class()
    mention = each(Mention.all)
    buyer = if mention is :held { "ann" } else { "bo" }
    if mention is :held | :released { _ = hold("ann", 1) }
    if mention is :released { expect send("ann", "RELEASE 1") == "OK\nRELEASED 1" }
    if buyer == "bo" { _ = hold("bo", 1) }
    if mention is :place { expect send("ann", "HOLD 1") == "OK 2" }
    if mention is not :offer { expect send("ann", "UNSUBSCRIBE bag") == "OK" }

    (request, told) = match mention {
      :offer => ("", bag_offer(1))
      :held => ("", "HELD 1 {time_in(send("ann", "HOLDS"))}")
      :released => ("", "RELEASED 1")
      :place => ("HOLDS", "PLACE 1 ann 2\nOK")
      :reply_to_hold => ("HOLD 1", "OK 2")
    }

    expect send("phone", "{sign_ins["ann"]}\n{request}") == "OK\n{told}"
    if mention is :offer { expect send("ann", "UNSUBSCRIBE bag") == "OK" }
    subscribe_long_listing("ann")
    if each(true, false) { stall("phone") }

    expect send("staff", "{each("SELL 1", "SELLPART 1 100")} {buyer}").starts_with("OK")
    expect send("ann", "ACK 1") == "SOLD 1\nOK"
    heard = "{receive("phone")}\n{send("phone", "PING\nHOLDS\nACK 1")}"
    expect heard.count("SOLD") == 1 and heard.ends_with("SOLD 1\nOK\nOK\nOK")
    expect send("tablet", sign_ins["ann"]) == "OK"
  })
}

test "news of a hold doesn't wait for an offer that can't be saved" {
  with_server(() => {
    sign_ins = enroll_class()
    until = hold("ann", 1)
    hang_up("ann")
    offer_to(["bo", "cy"], 2)
    set_disk_fault(:full)
    expect send("ann", sign_ins["ann"]) == "OK\nHELD 1 {until}"
    set_disk_fault(:ok)
    expect send("staff", "RELEASE 1 ann") == "OK"
    expect write_bytes("ann", "", 1s).bytes() == "{bag_offer(1)}\n{bag_offer(2)}\nRELEASED 1\n"
  })
}

test "the server doesn't start with a term that's out of range" {
  scenarios.run(main, autostart: false, settings: ["STAFF_TOKENS=meg:{staff_token}"], () => {
    for seconds in ["0", "-1", "2592001", "1.5", "2h", "''", "99999999999999999999"] {
      result = run_command("--listen 127.0.0.1:8090 --hold-seconds {seconds}")
      expect result.exit_code == 2 and result.stderr.contains("--hold-seconds")
    }
  })
}

// ## Selling a part

test "a part is sold like the whole, and the rest is offered with the flaws that are on it" {
  with_server(() => {
    _ = offer_wool("900x1500 one-way 30x30@800,100 20x20@500,900 10x10@0,700")
    rest = "900x1000 one-way 20x20@500,400 10x10@0,200"
    expect send("staff", "SELLPART 2 500") == "OK 3"
    expect send("staff", "STOCK") == "REMNANT 3 wool {rest}\nOK"
    expect_news("SOLD 2\nOFFER bag 3 wool {rest}\nCUT body 400x400@11,0 straight\nEND")
  })
}

test "no piece is laid on what's left of a flaw that was cut through" {
  with_server(() => {
    _ = offer_wool("400x1000 plain 400x20@0,490")
    expect send("staff", "SELLPART 2 500") == "OK 3"
    expect_news(
      "SOLD 2\nOFFER bag 3 wool 400x500 plain 400x10@0,0\nCUT body 400x400@0,11 straight\nEND"
    )
  })
}

test "part of a held remnant is sold only to its holder, and the rest has no line or turns" {
  with_server(() => {
    _ = offer_wool("900x1000 one-way 20x20@500,400 10x10@0,200")
    _ = hold("ann", 2)
    expect send("ann", "RELEASE 2") == "OK\nRELEASED 2"
    _ = hold("bo", 2)
    expect send("cy", "HOLD 2") == "OK 2"
    for buyer in ["", "cy"] { expect refusal("staff", "SELLPART 2 450 {buyer}") == "held" }
    expect refusal("staff", "SELLPART 2 450 zed") == "no_student"

    expect send("staff", "SELLPART 2 450 bo") == "OK 3"
    expect send("staff", "STOCK\nHOLDS") == "REMNANT 3 wool 900x550 one-way\nOK\nOK"
    expect_news("SOLD 2\n{wool_offer(3, "900x550 one-way")}")
    _ = hold("cy", 3)
    expect send("ann", "HOLD 3") == "OK 2" and send("bo", "HOLD 3") == "OK 3"
  })
}

test "a part sale's refusals come in order and change nothing, and a repeat cuts nothing" {
  with_server(() => {
    _ = offer_wool("900x1000 one-way")
    expect send("staff", "SELLPART 2 450 bo") == "OK 3"
    expect_news("SOLD 2\n{wool_offer(3, "900x550 one-way")}")
    until = hold("cy", 3)
    for (words, code) in [
      ("2 450 bo", "sold"),
      ("2 1000 zed", "sold"),
      ("99 100", "no_remnant"),
      ("3 550 cy", "nothing_left"),
      ("3 551 cy", "nothing_left"),
      ("3 550", "held"),
      ("3 550 zed", "no_student"),
      ("99 0", "bad_size"),
      ("3 1.5 cy", "bad_size"),
      ("3 100001 cy", "bad_size"),
      ("3", "arguments"),
    ] {
      expect refusal("staff", "SELLPART {words}") == code
    }

    for client in ["ann", "stranger"] { expect refusal(client, "SELLPART 3 100") == "staff_only" }

    expect send("staff", "HOLDS") == "PLACE 3 cy 1 {until}\nOK"
    expect send("staff", "STOCK") == "REMNANT 3 wool 900x550 one-way\nOK"
    expect_news("")
    expect send("staff", "SELLPART 3 549 cy") == "OK 4"
  })
}

test "a part sale survives a crash, and a student who was away hears of it and of the rest" {
  with_server(() => {
    sign_ins = offer_wool("900x550 one-way")
    _ = hold("cy", 2)
    close("ann")
    expect write_bytes("staff", "SELLPART 2 150 cy\n", 100ms).bytes() == "OK 3\n"
    restart_after(each(Crash.all))
    expect send("till", "STOCK\nHOLDS") == "REMNANT 3 wool 900x400 one-way\nOK\nOK"
    expect refusal("till", "SELLPART 2 150 cy") == "sold"
    expect refusal("till", "PUBLISH wool 10x10 plain") == "exists"
    expect send("phone", sign_ins["ann"]) == "OK\nSOLD 2\n{wool_offer(3, "900x400 one-way")}"
  })
}

test "a rest that's too short for any project is on sale, and keeps its name" {
  with_server(() => {
    _ = offer_wool("900x400 one-way")
    expect send("staff", "SELLPART 2 1") == "OK 3"
    expect_news("SOLD 2")
    expect send("staff", "SELLPART 3 398") == "OK 4"
    expect_news("")
    expect send("staff", "STOCK") == "REMNANT 4 wool 900x1 one-way\nOK"
    expect refusal("staff", "PUBLISH wool 10x10 plain") == "exists"
  })
}

test "a part can be sold from a full stock, by a holder who is in five lines" {
  with_server(() => {
    _ = enroll_class()
    for id in 2..=5 { offer_to(bag_owners, id) }
    for id in 1..=5 { _ = hold("ann", id) }
    for id in 6..=2_000 {
      expect send("staff", "PUBLISH scrap-{id} 1x1 plain") == "OK {id}"
    }

    expect refusal("staff", "PUBLISH extra 1x1 plain") == "too_many_remnants"

    expect send("staff", "SELLPART 3 100 ann") == "OK 2001"
    expect send("staff", "STOCK").count("REMNANT") == 2_000
    expect_news("SOLD 3\nOFFER bag 2001 linen-3 900x500 plain\nCUT body 400x400@0,0 straight\nEND")
    _ = hold("ann", 2001)
  })
}

// ## Races and failures

test "students who subscribe as a remnant is sold hear of the offer and then the sale, or of neither" {
  with_server(() => {
    for name in ["ann", "bo"] { _ = enroll(name) }
    publish(1)
    (ann, bo, till) = simulate(
      only: [],
      () => tasks.all(
        () => send("ann", subscribe_mat),
        () => send("bo", subscribe_mat),
        () => send("staff", "SELL 1"),
      ),
    )

    expect till == "OK"
    for heard in ["{ann}\n{send("ann", "PING")}", "{bo}\n{send("bo", "PING")}"] {
      expect heard == "OK\nOK" or heard == "OK\n{mat_offer(1)}\nSOLD 1\nOK"
    }
  })
}

test "a project and a remnant that arrive together make exactly one offer" {
  with_server(() => {
    _ = enroll("ann")
    (heard, _) =
      simulate(only: [], () => tasks.all(() => send("ann", subscribe_mat), () => publish(1)))
    expect "{heard}\n{send("ann", "PING")}" == "OK\n{mat_offer(1)}\nOK"
  })
}

test "students who ask at once get different places, and just one of them holds" {
  with_server(() => {
    _ = enroll_class()
    heard = simulate(only: [], () => tasks.map(bag_owners, name => send(name, "HOLD 1")))
    listing = send("staff", "HOLDS")
    expect heard.sorted() == ["OK 1\nHELD 1 {time_in(listing)}", "OK 2", "OK 3"]
    for at, name in bag_owners { expect listing.contains("PLACE 1 {name} {heard[at][3..4]}") }
  })
}

test "of a hold and a sale to someone else that arrive together, just one succeeds" {
  with_server(() => {
    _ = enroll_class()
    (ann, till) = simulate(
      only: [],
      () => tasks.all(() => send("ann", "HOLD 1"), () => send("staff", "SELL 1 bo")),
    )

    if till == "OK" {
      expect ann.contains("ERR sold ") and not ann.contains("HELD")
      expect send("staff", "HOLDS") == "OK"
    } else {
      expect till.starts_with("ERR held ") and ann == "OK 1\nHELD 1 {time_in(ann)}"
    }
  })
}

test "when a student and staff release a hold at once, only that one ends" {
  with_server(() => {
    _ = enroll_class()
    _ = line_up()
    (ann, till) = simulate(
      only: [],
      () => tasks.all(() => send("ann", "RELEASE 1"), () => send("staff", "RELEASE 1 ann")),
    )

    expect ann.starts_with("OK") != (till == "OK")
    expect "{ann}{receive("ann")}".count("RELEASED 1") == 1
    expect send("staff", "HOLDS") == "PLACE 1 bo 1 {time_in(receive("bo"))}\nPLACE 1 cy 2\nOK"
  })
}

test "whatever fails as a hold is passed on, what anyone was told stays true" {
  with_server(() => {
    _ = enroll_class()
    until = line_up()
    (reply, ann, bo) =
      simulate(() => (send("staff", "RELEASE 1 ann"), receive("ann"), receive("bo")))

    restart_after(:power_loss)
    listing = send("till", "HOLDS")
    if listing == "PLACE 1 ann 1 {until}\nPLACE 1 bo 2\nPLACE 1 cy 3\nOK" {
      expect reply != "OK" and not ann.contains("RELEASED") and not bo.contains("HELD")
    } else {
      expect listing == "PLACE 1 bo 1 {time_in(listing)}\nPLACE 1 cy 2\nOK"
      expect not bo.contains("HELD") or time_in(bo) == time_in(listing)
    }
  })
}

// Signs in on a new connection, and returns the news that's waiting.
fn news_at_sign_in(connection: Str, sign_in: Str) -> Text {
  heard = send(connection, sign_in)
  news = heard.strip_prefix("OK") else panic("the student wasn't signed in")
  news.trim_start()
}

test "whatever fails as an offer is made, a student who got it hears of the sale" {
  with_server(() => {
    sign_in = enroll("ann")
    publish(1)
    heard = simulate(() => send("ann", subscribe_mat) + receive("ann"))

    restart_after(:power_loss)
    expect send("till", "SELL 1") == "OK"
    news = news_at_sign_in("phone", sign_in)
    expect news == "SOLD 1" or (news == "" and not heard.contains("OFFER"))
  })
}

test "whatever fails during a sale, the student hears of it exactly if it happened" {
  with_server(() => {
    sign_in = enroll_and_offer("ann")
    reply = simulate(() => send("staff", "SELL 1"))
    if reply == "" { wait(30s) }  // A sale whose connection broke may still be on its way to disk.

    sign_in_staff("till")
    is_sold = send("till", "STOCK") == "OK"
    expect is_sold or reply != "OK"
    expect news_at_sign_in("phone", sign_in) == if is_sold { "SOLD 1" } else { mat_offer(1) }
  })
}

test "when three tills sell part of a remnant at once, it's cut once" {
  with_server(() => {
    _ = offer_wool("900x1000 plain")
    for till in 0..3 { sign_in_staff("till-{till}") }
    replies = simulate(
      only: [],
      () => tasks.map_index(3, till => send("till-{till}", "SELLPART 2 {till + 1}00")),
    )

    rejection = "ERR sold that remnant has been sold"
    expect replies.sorted() == [rejection, rejection, "OK 3"]
    winner = replies.find("OK 3") else panic("one till got OK")
    rest = "900x{9 - winner}00 plain"
    expect send("staff", "STOCK") == "REMNANT 3 wool {rest}\nOK"
    expect_news("SOLD 2\n{wool_offer(3, rest)}")
  })
}

test "nobody can take the name of a remnant as part of it is sold" {
  with_server(() => {
    expect send("staff", "PUBLISH wool 900x1000 plain") == "OK 1"
    sign_in_staff("till")
    replies = simulate(
      only: [],
      () => tasks.all(
        () => send("staff", "SELLPART 1 400"),
        () => send("till", "PUBLISH wool 10x10 plain"),
      ),
    )

    expect replies == ("OK 2", "ERR exists that name is in use")
  })
}

test "whatever fails during a part sale, all of it is saved or none, and a repeat cuts once" {
  with_server(() => {
    sign_ins = offer_wool("900x1000 plain")
    until = hold("ann", 2)
    (reply, heard) = simulate(() => (send("staff", "SELLPART 2 400 ann"), receive("bo")))

    restart_after(:power_loss)
    listing = send("till", "STOCK\nHOLDS")
    with_rest = "REMNANT 3 wool 900x600 plain\nOK\nOK"
    if listing == with_rest {
      expect not reply.starts_with("ERR unavailable ")
      expect refusal("till", "SELLPART 2 400 ann") == "sold"
    } else {
      expect listing == "REMNANT 2 wool 900x1000 plain\nOK\nPLACE 2 ann 1 {until}\nOK"
      expect not reply.starts_with("OK")
        and not heard.contains("SOLD")
        and not heard.contains("OFFER")
      expect send("till", "SELLPART 2 400 ann") == "OK 3"
    }

    expect send("till", "STOCK\nHOLDS") == with_rest
    expect news_at_sign_in("phone", sign_ins["bo"]) == "SOLD 2\n{wool_offer(3, "900x600 plain")}"
  })
}

test "a student who stops reading holds nobody up, and misses nothing" {
  with_server(() => {
    _ = enroll("slow")
    expect send("slow", "SUBSCRIBE quilt{" {"p".repeat(40)}:1x1:free".repeat(81)}") == "OK"
    _ = enroll_with_mat("ann")
    for id in 1..=30 {
      publish(id)
      expect receive("ann") == mat_offer(id)
    }

    expect send("staff", "SELL 1") == "OK"
    expect receive("ann") == "SOLD 1"
    backlog = receive("slow")
    expect backlog.count("OFFER") == 30 and backlog.count("CUT") == 30 * 81
    expect backlog.count("SOLD 1") == 1
  })
}

test "a connection that's behind gets no more offers once their project or its token is replaced" {
  with_server(() => {
    sign_in = enroll("ann")
    for id in 1..=16 {
      expect send("staff", "PUBLISH linen-{id} 10x10 plain") == "OK {id}"
    }

    expect send("slow", sign_in) == "OK"
    pieces = " {"p".repeat(40)}:1x1:free".repeat(100)
    expect send("ann", "SUBSCRIBE quilt{pieces}").count("OFFER") == 16

    if each(false, true) {
      expect send("ann", "UNSUBSCRIBE quilt\nSUBSCRIBE quilt top:99x99:free") == "OK\nOK"
    } else {
      _ = reissue("ann")
    }

    // The network holds 64 KB, so the eleventh offer was on its way.
    expect receive("slow").count("OFFER") == 11
  })
}

test "a shutdown doesn't wait for the rest of a long search" {
  with_server(() => {
    for id in 1..=100 { publish(id) }
    _ = enroll("ann")
    set_disk_fault(:slow(1s))
    expect send("ann", subscribe_mat) == "OK"
    since = checkpoint()
    send_sigterm()
    expect since.exit_codes() == [0]
    expect receive("ann").ends_with("{mat_offer(16)}\nBYE stopping")
  })
}
