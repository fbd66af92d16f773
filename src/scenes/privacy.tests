// What a student can't learn of another, and what the server mustn't write down.
import server/scenarios { checkpoint, count_writes_containing }
import ../main { with_server }
import ./mats { mat_offer, publish, subscribe_mat }
import ./steps { enroll, receive, send, sign_in_staff, staff_token, token_in }

with scenarios

test "a student's projects are their own" {
  with_server(() => {
    for name in ["ann", "anna"] { _ = enroll(name) }
    expect send("anna", "SUBSCRIBE tote body:40x45:grain strap:8x60:free") == "OK"
    expect send("anna", "SUBSCRIBE tote body:1x1:free") == "ERR exists that name is in use"

    expect send("stranger", "PROJECTS") == "ERR students_only sign in with STUDENT to do that"
    expect send("ann", "PROJECTS") == "OK"
    expect send("ann", "UNSUBSCRIBE tote") == "ERR no_project you have no project with that name"

    expect send("anna", "PROJECTS") == "PROJECT tote body:40x45:grain strap:8x60:free\nOK"
    expect send("anna", "UNSUBSCRIBE tote") == "OK"
    expect send("anna", "PROJECTS") == "OK"
  })
}

test "others hear exactly the same, whatever projects a student has" {
  with_server(() => {
    for name in ["ann", "anna"] { _ = enroll(name) }
    for name in each([], ["mat"], ["tote"], List.filled_by(20, at => "mat-{at}")) {
      expect send("anna", "SUBSCRIBE {name} gift:1x1:free") == "OK"
    }

    expect send("ann", "UNSUBSCRIBE tote") == "ERR no_project you have no project with that name"
    expect send("ann", "{subscribe_mat}\nPROJECTS") == "OK\nPROJECT mat top:9x9:grain\nOK"
    publish(1)
    expect send("staff", "PUBLISH scrap 1x1 plain") == "OK 2"
    expect receive("ann") == mat_offer(1)
    expect send("ann", "ACK 2") == "ERR not_sold no remnant with that number has been sold"
    expect send("staff", "SELL 2\nSTOCK") == "OK\nREMNANT 1 linen-1 9x9 plain\nOK"
    expect send("ann", "ACK 2") == "OK"

    for request in ["PROJECTS", "UNSUBSCRIBE tote", subscribe_mat, "ACK 2"] {
      for client in ["staff", "stranger"] {
        expect send(client, request) == "ERR students_only sign in with STUDENT to do that"
      }
    }

    expect send("stranger", "STUDENT anna guess\nPROJECTS")
      == "ERR bad_token that token isn't valid"
  })
}

test "no token is saved or logged" {
  with_server(() => {
    since = checkpoint()
    sign_in_staff("till")
    first = token_in(send("till", "ENROLL ann"))
    second = token_in(send("till", "REISSUE ann"))
    expect send("ann", "STUDENT ann {first}").starts_with("ERR bad_token ")
    expect send("ann", "STUDENT ann {second}") == "OK"
    expect count_writes_containing("ann") > 0
    for token in [first, second, staff_token] {
      expect count_writes_containing(token) == 0 and not since.was_logged(token)
    }
  })
}
