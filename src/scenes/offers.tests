// Who is offered what, and when.
import tasks
import server/scenarios { set_disk_fault, wait, write_bytes }
import ../main { with_server }
import ./mats { enroll_and_offer, enroll_with_mat, mat_offer, publish, subscribe_mat }
import ./steps { enroll, hang_up, receive, reissue, send }

with scenarios

test "a remnant is announced only to the students whose pieces fit on it" {
  with_server(() => {
    for name in ["ann", "bo", "cy"] { _ = enroll(name) }
    expect send("ann", "SUBSCRIBE belt band:100x800:free") == "OK"
    expect send("bo", "SUBSCRIBE tie blade:100x800:grain") == "OK"
    expect send("cy", "SUBSCRIBE runner top:900x200:grain") == "OK"

    expect send("staff", "PUBLISH linen 900x200 plain 10x10@400,20") == "OK 1"
    expect receive("ann")
      == "OFFER belt 1 linen 900x200 plain 10x10@400,20\nCUT band 800x100@0,31 turned\nEND"
    expect receive("bo") == "" and receive("cy") == ""

    expect send("staff", "PUBLISH owls 900x200 one-way") == "OK 2"
    expect receive("cy") == "OFFER runner 2 owls 900x200 one-way\nCUT top 900x200@0,0 straight\nEND"
    expect receive("ann") == "" and receive("bo") == ""
  })
}

test "a student may have 20 projects" {
  with_server(() => {
    _ = enroll("ann")
    for number in 1..=20 {
      expect send("ann", "SUBSCRIBE mat-{number} top:9x9:free") == "OK"
    }

    expect send("ann", "SUBSCRIBE mat-21 top:9x9:free").starts_with("ERR too_many_projects ")
  })
}

test "a new project is tried on all that's for sale, before the next request is answered" {
  with_server(() => {
    for id in 1..=40 { publish(id) }
    expect send("staff", "SELL 1") == "OK"
    _ = enroll("ann")
    offers = List.filled_by(39, at => mat_offer(at + 2)).join("\n")
    expect send("ann", "{subscribe_mat}\nPING") == "OK\n{offers}\nOK"
  })
}

test "a student who comes back is offered what's still for sale" {
  with_server(() => {
    sign_in = enroll_with_mat("ann")
    hang_up("ann")
    for id in 1..=2 { publish(id) }
    expect send("staff", "SELL 1") == "OK"
    expect send("ann", sign_in) == "OK\n{mat_offer(2)}"
  })
}

test "each of a student's connections follows the changes to their projects" {
  with_server(() => {
    expect send("phone", enroll("ann")) == "OK"
    publish(1)
    expect send("ann", "SUBSCRIBE mat top:10x10:grain") == "OK"
    expect send("ann", "UNSUBSCRIBE mat\n{subscribe_mat}") == "OK\nOK\n{mat_offer(1)}"
    expect receive("phone") == mat_offer(1)

    expect send("ann", "UNSUBSCRIBE mat") == "OK"
    publish(2)
    expect receive("ann") == "" and receive("phone") == ""
  })
}

test "a project and a remnant that arrive together make exactly one offer" {
  with_server(() => {
    _ = enroll("ann")
    (heard, _) =
      simulate(only: [], () => tasks.all(() => send("ann", subscribe_mat), () => publish(1)))
    expect "{heard}\n{send("ann", "PING")}" == "OK\n{mat_offer(1)}\nOK"
  })
}

// ## Connections that fall behind

test "a student who stops reading holds nobody up, and misses nothing" {
  with_server(() => {
    _ = enroll("slow")
    expect send("slow", "SUBSCRIBE quilt{" {"p".repeat(40)}:1x1:free".repeat(81)}") == "OK"
    _ = enroll_with_mat("ann")
    for id in 1..=30 {
      publish(id)
      expect receive("ann") == mat_offer(id)
    }

    expect send("staff", "SELL 1") == "OK"
    expect receive("ann") == "SOLD 1"
    backlog = receive("slow")
    expect backlog.count("OFFER") == 30 and backlog.count("CUT") == 30 * 81
    expect backlog.count("SOLD 1") == 1
  })
}

test "a connection that's behind gets no more offers once their project or its token is replaced" {
  with_server(() => {
    sign_in = enroll("ann")
    for id in 1..=16 {
      expect send("staff", "PUBLISH linen-{id} 10x10 plain") == "OK {id}"
    }

    expect send("slow", sign_in) == "OK"
    pieces = " {"p".repeat(40)}:1x1:free".repeat(100)
    expect send("ann", "SUBSCRIBE quilt{pieces}").count("OFFER") == 16

    if each(false, true) {
      expect send("ann", "UNSUBSCRIBE quilt\nSUBSCRIBE quilt top:99x99:free") == "OK\nOK"
    } else {
      _ = reissue("ann")
    }

    // The network holds 64 KB, so the eleventh offer was on its way.
    expect receive("slow").count("OFFER") == 11
  })
}

// ## Offers that can't be saved

// Leaves Ann with an offer of remnant 1 on record, and one of remnant 2 that waits for a retry.
fn delay_an_offer() {
  sign_in = enroll_and_offer("ann")
  hang_up("ann")
  publish(2)
  set_disk_fault(:full)
  expect send("ann", sign_in) == "OK"
  set_disk_fault(:ok)
}

test "on a full disk a new offer waits, but sales are announced and requests answered" {
  with_server(() => {
    sign_in = enroll_and_offer("ann")
    hang_up("ann")
    expect send("staff", "SELL 1") == "OK"
    publish(2)

    set_disk_fault(:full)
    expect send("ann", sign_in) == "OK\nSOLD 1"
    expect send("ann", "PING") == "OK"
    set_disk_fault(:ok)
    expect receive("ann") == mat_offer(2)
  })
}

type News = sale | new_token | offer

test "each kind of news arrives on time, even during a wait for a retry or half a line" {
  with_server(() => {
    delay_an_offer()
    var delayed = "{mat_offer(1)}\n{mat_offer(2)}\n"
    if each(false, true) {
      expect write_bytes("ann", "", 6s).bytes() == delayed
      delayed = ""
    }

    expect write_bytes("ann", each("", "PI"), 100ms).bytes() == ""
    match each(News.all) {
      :sale => {
        expect send("staff", "SELL 1") == "OK"
        expect write_bytes("ann", "", 1s).bytes()
          == "SOLD 1\n{delayed.trim_prefix("{mat_offer(1)}\n")}"
      }
      :new_token => {
        _ = reissue("ann")
        expect write_bytes("ann", "", 1s).bytes() == "BYE bad_token\n"
      }
      :offer => {
        publish(3)
        limit = if delayed == "" { 1s } else { 6s }
        expect write_bytes("ann", "", limit).bytes() == "{delayed}{mat_offer(3)}\n"
      }
    }
  })
}

test "lines are read as usual while an offer waits for a retry" {
  with_server(() => {
    delay_an_offer()
    set_disk_fault(:full)
    expect write_bytes("ann", "PING\nPING\nPI", 1s).bytes() == "OK\nOK\n"
    wait(6s)
    expect send("ann", "NG\nPING") == "OK\nOK"
    (size, goodbye) = each((2, "BYE idle\n"), (9_000, "BYE too_long\n"))
    expect write_bytes("ann", "x".repeat(size), 40s).bytes() == goodbye
  })
}
