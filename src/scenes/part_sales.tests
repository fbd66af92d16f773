// Selling part of a remnant, and what becomes of the rest.
import tasks
import server/scenarios { close, write_bytes }
import ../main { with_server }
import ./class { bag_owners, enroll_class, expect_news, hold, offer_to, offer_wool, wool_offer }
import ./steps { Crash, news_at_sign_in, receive, refusal, restart_after, send, sign_in_staff }

with scenarios

test "a part is sold like the whole, and the rest is offered with the flaws that are on it" {
  with_server(() => {
    _ = offer_wool("900x1500 one-way 30x30@800,100 20x20@500,900 10x10@0,700")
    rest = "900x1000 one-way 20x20@500,400 10x10@0,200"
    expect send("staff", "SELLPART 2 500") == "OK 3"
    expect send("staff", "STOCK") == "REMNANT 3 wool {rest}\nOK"
    expect_news("SOLD 2\nOFFER bag 3 wool {rest}\nCUT body 400x400@11,0 straight\nEND")
  })
}

test "no piece is laid on what's left of a flaw that was cut through" {
  with_server(() => {
    _ = offer_wool("400x1000 plain 400x20@0,490")
    expect send("staff", "SELLPART 2 500") == "OK 3"
    expect_news(
      "SOLD 2\nOFFER bag 3 wool 400x500 plain 400x10@0,0\nCUT body 400x400@0,11 straight\nEND"
    )
  })
}

test "part of a held remnant is sold only to its holder, and the rest has no line or turns" {
  with_server(() => {
    _ = offer_wool("900x1000 one-way 20x20@500,400 10x10@0,200")
    _ = hold("ann", 2)
    expect send("ann", "RELEASE 2") == "OK\nRELEASED 2"
    _ = hold("bo", 2)
    expect send("cy", "HOLD 2") == "OK 2"
    for buyer in ["", "cy"] { expect refusal("staff", "SELLPART 2 450 {buyer}") == "held" }
    expect refusal("staff", "SELLPART 2 450 zed") == "no_student"

    expect send("staff", "SELLPART 2 450 bo") == "OK 3"
    expect send("staff", "STOCK\nHOLDS") == "REMNANT 3 wool 900x550 one-way\nOK\nOK"
    expect_news("SOLD 2\n{wool_offer(3, "900x550 one-way")}")
    _ = hold("cy", 3)
    expect send("ann", "HOLD 3") == "OK 2" and send("bo", "HOLD 3") == "OK 3"
  })
}

test "a part sale's refusals come in order and change nothing, and a repeat cuts nothing" {
  with_server(() => {
    _ = offer_wool("900x1000 one-way")
    expect send("staff", "SELLPART 2 450 bo") == "OK 3"
    expect_news("SOLD 2\n{wool_offer(3, "900x550 one-way")}")
    until = hold("cy", 3)
    for (words, code) in [
      ("2 450 bo", "sold"),
      ("2 1000 zed", "sold"),
      ("99 100", "no_remnant"),
      ("3 550 cy", "nothing_left"),
      ("3 551 cy", "nothing_left"),
      ("3 550", "held"),
      ("3 550 zed", "no_student"),
      ("99 0", "bad_size"),
      ("3 1.5 cy", "bad_size"),
      ("3 100001 cy", "bad_size"),
      ("3", "arguments"),
    ] {
      expect refusal("staff", "SELLPART {words}") == code
    }

    for client in ["ann", "stranger"] { expect refusal(client, "SELLPART 3 100") == "staff_only" }

    expect send("staff", "HOLDS") == "PLACE 3 cy 1 {until}\nOK"
    expect send("staff", "STOCK") == "REMNANT 3 wool 900x550 one-way\nOK"
    expect_news("")
    expect send("staff", "SELLPART 3 549 cy") == "OK 4"
  })
}

test "a rest that's too short for any project is on sale, and keeps its name" {
  with_server(() => {
    _ = offer_wool("900x400 one-way")
    expect send("staff", "SELLPART 2 1") == "OK 3"
    expect_news("SOLD 2")
    expect send("staff", "SELLPART 3 398") == "OK 4"
    expect_news("")
    expect send("staff", "STOCK") == "REMNANT 4 wool 900x1 one-way\nOK"
    expect refusal("staff", "PUBLISH wool 10x10 plain") == "exists"
  })
}

test "a part can be sold from a full stock, by a holder who is in five lines" {
  with_server(() => {
    _ = enroll_class()
    for id in 2..=5 { offer_to(bag_owners, id) }
    for id in 1..=5 { _ = hold("ann", id) }
    for id in 6..=2_000 {
      expect send("staff", "PUBLISH scrap-{id} 1x1 plain") == "OK {id}"
    }

    expect refusal("staff", "PUBLISH extra 1x1 plain") == "too_many_remnants"

    expect send("staff", "SELLPART 3 100 ann") == "OK 2001"
    expect send("staff", "STOCK").count("REMNANT") == 2_000
    expect_news("SOLD 3\nOFFER bag 2001 linen-3 900x500 plain\nCUT body 400x400@0,0 straight\nEND")
    _ = hold("ann", 2001)
  })
}

// ## Races and failures

test "when three tills sell part of a remnant at once, it's cut once" {
  with_server(() => {
    _ = offer_wool("900x1000 plain")
    for till in 0..3 { sign_in_staff("till-{till}") }
    replies = simulate(
      only: [],
      () => tasks.map_index(3, till => send("till-{till}", "SELLPART 2 {till + 1}00")),
    )

    rejection = "ERR sold that remnant has been sold"
    expect replies.sorted() == [rejection, rejection, "OK 3"]
    winner = replies.find("OK 3") else panic("one till got OK")
    rest = "900x{9 - winner}00 plain"
    expect send("staff", "STOCK") == "REMNANT 3 wool {rest}\nOK"
    expect_news("SOLD 2\n{wool_offer(3, rest)}")
  })
}

test "nobody can take the name of a remnant as part of it is sold" {
  with_server(() => {
    expect send("staff", "PUBLISH wool 900x1000 plain") == "OK 1"
    sign_in_staff("till")
    replies = simulate(
      only: [],
      () => tasks.all(
        () => send("staff", "SELLPART 1 400"),
        () => send("till", "PUBLISH wool 10x10 plain"),
      ),
    )

    expect replies == ("OK 2", "ERR exists that name is in use")
  })
}

test "a part sale survives a crash, and a student who was away hears of it and of the rest" {
  with_server(() => {
    sign_ins = offer_wool("900x550 one-way")
    _ = hold("cy", 2)
    close("ann")
    expect write_bytes("staff", "SELLPART 2 150 cy\n", 100ms).bytes() == "OK 3\n"
    restart_after(each(Crash.all))
    expect send("till", "STOCK\nHOLDS") == "REMNANT 3 wool 900x400 one-way\nOK\nOK"
    expect refusal("till", "SELLPART 2 150 cy") == "sold"
    expect refusal("till", "PUBLISH wool 10x10 plain") == "exists"
    expect send("phone", sign_ins["ann"]) == "OK\nSOLD 2\n{wool_offer(3, "900x400 one-way")}"
  })
}

test "whatever fails during a part sale, all of it is saved or none, and a repeat cuts once" {
  with_server(() => {
    sign_ins = offer_wool("900x1000 plain")
    until = hold("ann", 2)
    (reply, heard) = simulate(() => (send("staff", "SELLPART 2 400 ann"), receive("bo")))

    restart_after(:power_loss)
    listing = send("till", "STOCK\nHOLDS")
    with_rest = "REMNANT 3 wool 900x600 plain\nOK\nOK"
    if listing == with_rest {
      expect not reply.starts_with("ERR unavailable ")
      expect refusal("till", "SELLPART 2 400 ann") == "sold"
    } else {
      expect listing == "REMNANT 2 wool 900x1000 plain\nOK\nPLACE 2 ann 1 {until}\nOK"
      expect not reply.starts_with("OK")
        and not heard.contains("SOLD")
        and not heard.contains("OFFER")
      expect send("till", "SELLPART 2 400 ann") == "OK 3"
    }

    expect send("till", "STOCK\nHOLDS") == with_rest
    expect news_at_sign_in("phone", sign_ins["bo"]) == "SOLD 2\n{wool_offer(3, "900x600 plain")}"
  })
}
