// How long a hold lasts, and what happens when its time is up.
import server/scenarios { close, kill, move_clock, set_disk_fault, start, wait, write_bytes }
import ../main { with_server }
import ./class { bag_offer, bag_owners, enroll_class, hold, line_up, offer_to }
import ./steps {
  is_term_after, moment_of, receive, refusal, send, server_time, sign_in_staff, time_in,
}

with scenarios

fn start_with_term(seconds: Int) {
  start(["--listen", "127.0.0.1:8090", "--hold-seconds", "{seconds}"])
}

// Restarts the server with this term, and signs everyone in again on their usual connection.
fn restart_class(sign_ins: Map<Text, Text>, seconds: Int) {
  start_with_term(seconds)
  close("staff")
  sign_in_staff("staff")
  for name, sign_in in sign_ins {
    close(name)
    expect send(name, sign_in).starts_with("OK")
  }
}

test "a new term is for the holds that begin from then on" {
  with_server(() => {
    sign_ins = enroll_class()
    until = line_up()
    seconds = each(60, 2_592_000)
    start_with_term(seconds)
    sign_in_staff("till")
    expect time_in(send("till", "HOLDS")) == until

    since = server_time()
    _ = send("phone", "{sign_ins["ann"]}\nRELEASE 1")
    listing = send("till", "HOLDS")
    expect listing == "PLACE 1 bo 1 {time_in(listing)}\nPLACE 1 cy 2\nOK"
    expect is_term_after(time_in(listing), Duration.from_seconds(seconds), since)
  })
}

test "each hold lapses in turn with no request, and then anyone may buy" {
  with_server(() => {
    restart_class(enroll_class(), 5)
    var until = moment_of(line_up())
    for (holder, next) in [("ann", some("bo")), ("bo", some("cy")), ("cy", none)] {
      expect write_bytes(holder, "", until - server_time() - 50ms).bytes() == ""
      expect write_bytes(holder, "", 1s).bytes() == "RELEASED 1\n"
      name = next else break
      heard = write_bytes(name, "", 500ms).bytes().utf8_lossy()
      expect heard == "HELD 1 {time_in(heard)}\n" and is_term_after(time_in(heard), 5s, until)
      until = moment_of(time_in(heard))
    }

    expect send("staff", "SELL 1 ann") == "OK"
  })
}

test "a hold runs down while the server is stopped, and the next begins once it's running" {
  with_server(() => {
    sign_ins = enroll_class()
    restart_class(sign_ins, 2)
    _ = line_up()
    kill()
    wait(7s)
    since = server_time()
    start_with_term(60)
    started = server_time()
    expect send("phone", "{sign_ins["ann"]}\nPING") == "OK\n{bag_offer(1)}\nRELEASED 1\nOK"
    wait(5s)
    heard = send("tablet", sign_ins["bo"])
    expect heard == "OK\n{bag_offer(1)}\nHELD 1 {time_in(heard)}"
    expect since + 60s <= moment_of(time_in(heard)) < started + 61s
    sign_in_staff("till")
    expect refusal("till", "SELL 1 ann") == "held"
  })
}

test "a request that comes before the timer finds that the hold has lapsed" {
  with_server(() => {
    _ = enroll_class()
    _ = line_up()
    for id in 2..=6 { offer_to(bag_owners, id) }
    for id in 2..=5 { _ = hold("ann", id) }
    (client, request, reply) = each(
      ("ann", "HOLD 1", "ERR had_turn "),
      ("ann", "HOLD 6", "OK 1"),
      ("ann", "RELEASE 1", "ERR not_in_line "),
      ("cy", "HOLD 1", "OK 2"),
      ("cy", "HOLDS", "PLACE 1 cy 2\nOK"),
      ("staff", "HOLDS", "PLACE 1 bo 1 "),
      ("staff", "RELEASE 1 ann", "ERR not_holder "),
      ("staff", "SELL 1 ann", "ERR held "),
      ("staff", "SELL 1 bo", "OK"),
      ("staff", "SELL 2", "OK"),
      ("staff", "SELLPART 1 100 ann", "ERR held "),
      ("staff", "SELLPART 1 100 bo", "OK 7"),
      ("staff", "SELLPART 2 100", "OK 7"),
    )

    wait(server_time().round_up(1s) - server_time() + 200ms)
    move_clock(49h)
    expect send(client, request).starts_with(reply)
  })
}

test "the next hold loses no time while a lapse can't be saved" {
  with_server(() => {
    sign_ins = enroll_class()
    restart_class(sign_ins, 5)
    _ = line_up()
    set_disk_fault(:full)
    wait(20s)
    expect refusal("staff", "HOLDS") == "unavailable" and refusal("staff", "SELL 1 ann") == "held"
    expect send("phone", sign_ins["ann"]) == "OK\n{bag_offer(1)}"

    since = server_time()
    set_disk_fault(:ok)
    wait(2s)
    listing = send("staff", "HOLDS")
    expect listing == "PLACE 1 bo 1 {time_in(listing)}\nPLACE 1 cy 2\nOK"
    expect is_term_after(time_in(listing), 5s, since)
    expect receive("ann") == "RELEASED 1" and receive("phone") == "RELEASED 1"
  })
}
