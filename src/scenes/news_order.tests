// The order in which a connection hears of offers, holds and sales.
import server/scenarios { write_bytes }
import ../main { with_server }
import ./class { hold }
import ./steps { enroll, news_at_sign_in, receive, reissue, send }

with scenarios

fn cuff_offer(id: Int, size: Str) -> Text {
  "OFFER cuff {id} silk {size} plain\nCUT band 200x100@0,0 straight\nEND"
}

fn cuff_and_sash_offers(id: Int) -> Text {
  cuts = "CUT end 100x300@0,0 straight\nCUT end 100x300@100,0 straight"
  "{cuff_offer(id, "200x300")}\nOFFER sash {id} silk 200x300 plain\n{cuts}\nEND"
}

// Offers silk to Ivy, for a sash and a cuff, and to Jo, for a cuff. Its number has to be `id`.
fn offer_silk(id: Int) {
  for name in ["ivy", "jo"] { _ = enroll(name) }
  expect send("ivy", "SUBSCRIBE sash end:100x300:grain end:100x300:grain") == "OK"
  for name in ["ivy", "jo"] {
    expect send(name, "SUBSCRIBE cuff band:200x100:grain") == "OK"
  }

  expect send("staff", "PUBLISH silk 200x300 plain") == "OK {id}"
  expect receive("ivy") == cuff_and_sash_offers(id) and receive("jo") == cuff_offer(id, "200x300")
}

test "projects are listed and offered in order of name" {
  with_server(() => {
    offer_silk(1)
    expect send("ivy", "PROJECTS")
      == "PROJECT cuff band:200x100:grain\nPROJECT sash end:100x300:grain end:100x300:grain\nOK"
  })
}

test "at a sign-in a hold follows the offers until the store's first sale, and then comes first" {
  with_server(() => {
    has_made_a_sale = each(false, true)
    if has_made_a_sale {
      expect send("staff", "PUBLISH scrap 1x1 plain\nSELL 1") == "OK 1\nOK"
    }

    id = if has_made_a_sale { 2 } else { 1 }
    offer_silk(id)
    until = hold("ivy", id)
    expect send("jo", "HOLD {id}") == "OK 2"

    sign_in = reissue("ivy")
    goodbye = write_bytes("ivy", "", 1s)
    expect goodbye.bytes() == "BYE bad_token\n" and goodbye.is_closed()
    expect send("staff", "HOLDS") == "PLACE {id} ivy 1 {until}\nPLACE {id} jo 2\nOK"

    (held, offers) = ("HELD {id} {until}", cuff_and_sash_offers(id))
    expect news_at_sign_in("phone", sign_in)
      == if has_made_a_sale { "{held}\n{offers}" } else { "{offers}\n{held}" }
  })
}

test "a part sale is told once, before the offers of its rest, however it was typed" {
  with_server(() => {
    offer_silk(1)
    _ = hold("ivy", 1)
    expect send("jo", "HOLD 1") == "OK 2"
    expect send("jo", "RELEASE 1") == "OK"
    expect send("staff", "  SELLPART\t01   0200 ivy ") == "OK 2"
    for name in ["ivy", "jo"] { expect receive(name) == "SOLD 1\n{cuff_offer(2, "200x100")}" }
  })
}
