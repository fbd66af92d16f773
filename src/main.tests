// Scenes run the real main on a simulated network, disk and clock. These are about starting and
// stopping it, and the rest are in scenes/, by subject.
import server/scenarios { checkpoint, run_command, send_sigterm, set_disk_fault, wait }
import ./scenes/mats { enroll_with_mat, mat_offer, publish, subscribe_mat }
import ./scenes/steps { enroll, receive, send, sign_in_staff, staff_token }

with scenarios

// Starts the server, and signs in on the connection "staff".
pub fn with_server(scene: fn()) {
  scenarios.run(
    main,
    settings: ["STAFF_TOKENS=meg:{staff_token}", "--listen", "127.0.0.1:8090"],
    () => {
      sign_in_staff("staff")
      scene()
    },
  )
}

test "the server doesn't start with a term that's out of range" {
  scenarios.run(main, autostart: false, settings: ["STAFF_TOKENS=meg:{staff_token}"], () => {
    for seconds in ["0", "-1", "2592001", "1.5", "2h", "''", "99999999999999999999"] {
      result = run_command("--listen 127.0.0.1:8090 --hold-seconds {seconds}")
      expect result.exit_code == 2 and result.stderr.contains("--hold-seconds")
    }
  })
}

test "a student may listen for hours, and doesn't delay a shutdown" {
  with_server(() => {
    _ = enroll_with_mat("ann")
    expect send("stranger", "PING") == "OK"
    wait(5h, jumps: 10)
    expect receive("stranger") == "BYE idle"
    publish(1)
    expect receive("ann") == mat_offer(1)

    since = checkpoint()
    send_sigterm()
    expect since.exit_codes() == [0]
    expect checkpoint().at - since.at < 1_000
    expect receive("ann") == "BYE stopping"
  })
}

test "a shutdown doesn't wait for the rest of a long search" {
  with_server(() => {
    for id in 1..=100 { publish(id) }
    _ = enroll("ann")
    set_disk_fault(:slow(1s))
    expect send("ann", subscribe_mat) == "OK"
    since = checkpoint()
    send_sigterm()
    expect since.exit_codes() == [0]
    expect receive("ann").ends_with("{mat_offer(16)}\nBYE stopping")
  })
}
