// Saving edits: with several writers, and when the disk or the power fails.
import json
import tasks
import server/scenarios { power_loss, set_disk_fault, start }
import ../draft { Edit }
import ./editor {
  add_scene, changed, is_refused, read_story, receive, saved, scene_names, send, send_edit,
  with_server,
}

with scenarios

// Sends a new scene whose choices have these labels, and all lead to the start.
fn send_scene(name: Str, labels: [Text]) -> Text {
  choices = labels.map(label => `{"label":"` + label + `","to":"start"}`).join(",")
  send_edit("ann", `{"scenes":[{"name":"` + name + `","choices":[` + choices + "]}]}")
}

// ## One writer

test "one writer reads what another saved" {
  with_server(() => {
    edits = `{"scenes":[{"name":"start","choices":[{"label":"Wait","to":"start"}]}]}`
    expect send_edit("ann", edits) == saved(1)
    expect read_story("bo")
      == `{"type":"story","id":1,"revision":1,"variables":[],"scenes":[`
        + `{"name":"start","revision":1,"tags":[],"choices":[`
        + `{"label":"Wait","when":"","set":{},"add":{},"to":"start"}]}]}`
  })
}

test "a refused edit changes nothing" {
  with_server(() => {
    expect send("ann", add_scene("start")) == saved(1)
    edits = `{"scenes":[{"name":"roof"},{"name":"start"}]}`
    expect is_refused(send_edit("ann", edits), "conflict")
    expect scene_names("ann") == ["start"]
    expect send("ann", add_scene("roof")) == saved(2)
  })
}

test "a name may have 200 bytes, a label 1,000 and a scene 256 choices, and no more" {
  with_server(() => {
    expect send("ann", add_scene("start")) == saved(1)

    longest_name = "é".repeat(100)
    expect send_scene(longest_name, [""]) == saved(2)
    expect is_refused(send_scene(longest_name + "x", [""]), "bad_request")
    expect is_refused(send_scene("", [""]), "bad_request")

    expect send_scene("long", ["x".repeat(1_000)]) == saved(3)
    expect is_refused(send_scene("longer", ["x".repeat(1_001)]), "bad_request")

    expect send_scene("wide", List.filled(256, "")) == saved(4)
    expect is_refused(send_scene("wider", List.filled(257, "")), "bad_request")
    expect scene_names("ann") == ["long", "start", "wide", longest_name]
  })
}

// ## Several writers

test "of the writers who change one scene at once, only one succeeds" {
  with_server(() => {
    expect send("ann", add_scene("start")) == saved(1)
    for i in 0..3 { expect scene_names("writer-{i}") == ["start"] }

    replies = simulate(only: [], () => tasks.map_index(3, i => {
      tagged = draft.Scene { name: "start", revision: 1, tags: ["by {i}"] }
      send_edit("writer-{i}", json.encode(Edit { scenes: [tagged] }))
    }))

    expect replies.count(reply => reply.contains(`"code":"conflict"`)) == 2
    expect replies.count(reply => reply.contains(changed(2))) == 2
    winner = replies.find(saved(2)) else panic("nobody succeeded")
    expect receive("ann") == changed(2)
    expect read_story("ann").contains("by {winner}")
  })
}

test "writers who add different scenes at once all succeed, and hear of each other's edits" {
  with_server(() => {
    expect send("ann", add_scene("start")) == saved(1)
    for i in 0..3 { expect scene_names("writer-{i}") == ["start"] }

    replies =
      simulate(only: [], () => tasks.map_index(3, i => send("writer-{i}", add_scene("s{i}"))))
    heard = List.filled_by(3, i => "{replies[i]}\n{receive("writer-{i}")}")
    for revision in 2..=4 {
      expect heard.count(lines => lines.contains(saved(revision))) == 1
    }

    // The last writer may need no notice, but only if it was told of the edit before its own.
    for lines in heard {
      expect lines.contains(changed(4)) or (lines.contains(saved(4)) and lines.contains(changed(3)))
    }

    expect scene_names("bo") == ["s0", "s1", "s2", "start"]
  })
}

// ## Failures

test "whatever fails, a confirmed edit is kept, and no edit is half saved" {
  with_server(() => {
    edits = `{"scenes":[{"name":"roof"},{"name":"start"}]}`
    reply = simulate(() => send_edit("ann", edits))
    power_loss()
    start([])

    names = scene_names("bo")
    if reply == saved(1) {
      expect names == ["roof", "start"]
    } else if is_refused(reply, "not_saved") {
      expect names == []
    } else {
      expect names == [] or names == ["roof", "start"]
    }
  })
}

test "revisions go on counting after a power failure" {
  with_server(() => {
    expect send("ann", add_scene("start")) == saved(1)
    power_loss()
    start([])
    expect send("bo", add_scene("roof")) == saved(2)
  })
}

test "an edit that can't be saved is refused, and doesn't use up a revision" {
  with_server(() => {
    expect send("ann", add_scene("start")) == saved(1)
    set_disk_fault(:full)
    expect is_refused(send("ann", add_scene("roof")), "not_saved")
    set_disk_fault(:ok)
    expect send("ann", add_scene("roof")) == saved(2)
  })
}

test "an edit whose sync fails isn't said to be saved, or to be unsaved" {
  with_server(() => {
    expect send("ann", add_scene("start")) == saved(1)
    set_disk_fault(:error)
    expect is_refused(send("ann", add_scene("roof")), "maybe_saved")
  })
}
