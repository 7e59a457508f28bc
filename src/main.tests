// These tests run the real main on a simulated network, disk and clock.
import json
import tasks
import server/scenarios { power_loss, set_disk_fault, start, write_bytes }

with scenarios

fn with_server(scenario: fn()) {
  scenarios.run(main, settings: ["--listen", "127.0.0.1:8090", "--data", "story"], scenario)
}

// Sends a line on the named connection, which stays open, and returns the lines that come back.
fn send(connection: Str, request: Str) -> Text {
  write_bytes(connection, "{request}\n", 10s).bytes().utf8_lossy().trim_end()
}

fn add_scene(name: Str) -> Text { `{"id":1,"type":"edit","scenes":[{"name":"` + name + `"}]}` }

fn saved(revision: Int) -> Text { `{"type":"saved","id":1,"revision":` + "{revision}}" }

fn read_story(connection: Str) -> Text { send(connection, `{"id":1,"type":"read"}`) }

fn scene_names(connection: Str) -> List<Text> {
  story = json.parse(read_story(connection))
  story.at("scenes").items().map(scene => scene.at("name").text())
}

test "one writer reads what another saved" {
  with_server(() => {
    edits =
      `{"id":1,"type":"edit","scenes":[{"name":"start","choices":[{"label":"Wait","to":"start"}]}]}`
    expect send("ann", edits) == saved(1)
    expect read_story("bo")
      == `{"type":"story","id":1,"revision":1,"variables":[],"scenes":[`
        + `{"name":"start","revision":1,"tags":[],"choices":[`
        + `{"label":"Wait","when":"","set":{},"add":{},"to":"start"}]}]}`
  })
}

test "of the writers who change one scene at once, only one succeeds" {
  with_server(() => {
    expect send("ann", add_scene("start")) == saved(1)
    replies = simulate(only: [], () => tasks.map_index(3, i => {
      send(
        "writer-{i}",
        `{"id":1,"type":"edit","scenes":[{"name":"start","revision":1,"tags":["by `
          + "{i}"
          + `"]}]}`,
      )
    }))

    expect replies.count(reply => reply.contains(`"code":"conflict"`)) == 2
    winner = replies.find(saved(2)) else panic("nobody succeeded")
    expect read_story("ann").contains("by {winner}")
  })
}

test "whatever fails, a confirmed edit is kept, and no edit is half saved" {
  with_server(() => {
    edits = `{"id":1,"type":"edit","scenes":[{"name":"roof"},{"name":"start"}]}`
    reply = simulate(() => send("ann", edits))
    power_loss()
    start([])

    names = scene_names("bo")
    if reply == saved(1) {
      expect names == ["roof", "start"]
    } else if reply.contains(`"code":"not_saved"`) {
      expect names == []
    } else {
      expect names == [] or names == ["roof", "start"]
    }
  })
}

test "a refused edit changes nothing" {
  with_server(() => {
    expect send("ann", add_scene("start")) == saved(1)
    edits = `{"id":1,"type":"edit","scenes":[{"name":"roof"},{"name":"start"}]}`
    expect send("ann", edits).contains(`"code":"conflict"`)
    expect scene_names("ann") == ["start"]
    expect send("ann", add_scene("roof")) == saved(2)
  })
}

test "revisions go on counting after a power failure" {
  with_server(() => {
    expect send("ann", add_scene("start")) == saved(1)
    power_loss()
    start([])
    expect send("bo", add_scene("roof")) == saved(2)
  })
}

test "an edit that can't be saved is refused, and doesn't use up a revision" {
  with_server(() => {
    expect send("ann", add_scene("start")) == saved(1)
    set_disk_fault(:full)
    expect send("ann", add_scene("roof")).contains(`"code":"not_saved"`)
    set_disk_fault(:ok)
    expect send("ann", add_scene("roof")) == saved(2)
  })
}

test "a misspelled field is refused, and the connection stays open" {
  with_server(() => {
    reply = send("ann", `{"id":7,"type":"edit","scenes":[{"name":"start","choises":[]}]}`)
    expect reply.starts_with(`{"type":"refused","id":7,"code":"bad_request"`)
    expect reply.contains("choises")
    expect send("ann", `{"id":7,"type":"edit","sceens":[]}`).contains("sceens")
    expect send("ann", add_scene("start")) == saved(1)
  })
}

test "a line that isn't a request closes the connection, and the lines after it aren't run" {
  with_server(() => {
    reply = write_bytes("stranger", "hello\n{add_scene("start")}\n", 1s)
    expect reply.bytes().starts_with(`{"type":"refused","code":"bad_request"`)
    expect reply.is_closed()
    expect send("ann", add_scene("start")) == saved(1)
  })
}
