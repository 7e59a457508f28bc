// These tests run the real main on a simulated network, disk and clock.
import server/scenarios { power_loss, set_disk_fault, start, write_bytes }

with scenarios

fn with_server(scenario: fn()) {
  scenarios.run(main, settings: ["--listen", "127.0.0.1:8090", "--data", "story"], scenario)
}

// Sends a line on the named connection, which stays open, and returns the lines that come back.
fn send(connection: Str, request: Str) -> Text {
  write_bytes(connection, "{request}\n", 10s).bytes().utf8_lossy().trim_end()
}

fn add_scene(name: Str) -> Text { `{"id":1,"type":"edit","scenes":[{"name":"` + name + `"}]}` }

fn saved(revision: Int) -> Text { `{"type":"saved","id":1,"revision":` + "{revision}}" }

test "revisions go on counting after a power failure" {
  with_server(() => {
    expect send("ann", add_scene("start")) == saved(1)
    power_loss()
    start([])
    expect send("bo", add_scene("roof")) == saved(2)
  })
}

test "an edit that can't be saved is refused, and doesn't use up a revision" {
  with_server(() => {
    expect send("ann", add_scene("start")) == saved(1)
    set_disk_fault(:full)
    expect send("ann", add_scene("roof")).contains(`"code":"not_saved"`)
    set_disk_fault(:ok)
    expect send("ann", add_scene("roof")) == saved(2)
  })
}

test "a misspelled field is refused, and the connection stays open" {
  with_server(() => {
    reply = send("ann", `{"id":7,"type":"edit","scenes":[{"name":"start","choises":[]}]}`)
    expect reply.starts_with(`{"type":"refused","id":7,"code":"bad_request"`)
    expect reply.contains("choises")
    expect send("ann", `{"id":7,"type":"edit","sceens":[]}`).contains("sceens")
    expect send("ann", add_scene("start")) == saved(1)
  })
}

test "a line that isn't a request closes the connection, and the lines after it aren't run" {
  with_server(() => {
    reply = write_bytes("stranger", "hello\n{add_scene("start")}\n", 1s)
    expect reply.bytes().starts_with(`{"type":"refused","code":"bad_request"`)
    expect reply.is_closed()
    expect send("ann", add_scene("start")) == saved(1)
  })
}
