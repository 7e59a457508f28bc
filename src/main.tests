// Starting and stopping the server. The tests of its protocol are in end_to_end/.
import server/scenarios { checkpoint, send_sigterm }
import ./end_to_end/editor { add_scene, load, saved, send, with_server }
import ./helpers { school }

with scenarios

// ## Questions

test "a --max-time of zero is a bad option, however it's written" {
  zero = each("0", "0s", "0ms", "0us", "00h", "0m0s")
  scenarios.run(main, autostart: false, scene: () => {
    refusal = scenarios.run_command("--listen 127.0.0.1:8090 --data story --max-time {zero}")
    expect refusal.exit_code == 2 and refusal.stdout == "" and refusal.stderr.contains("--max-time")
  })
}

test "a --max-states of zero is a bad option" {
  scenarios.run(main, autostart: false, scene: () => {
    refusal = scenarios.run_command("--listen 127.0.0.1:8090 --data story --max-states 0")
    expect refusal.exit_code == 2 and refusal.stderr.contains("--max-states")
  })
}

test "a second server can't use the same data folder, and doesn't disturb the first" {
  with_server(() => {
    expect scenarios.run_command("--listen 127.0.0.1:8091 --data story").exit_code == 3
    expect send("ann", add_scene("start")) == saved(1)
  })
}

test "a shutdown doesn't wait for an idle editor" {
  with_server(() => {
    load(school)
    since = checkpoint()
    send_sigterm()
    expect since.exit_codes() == [0]
    expect checkpoint().at - since.at < 1000
  })
}
