// Taking edits back: alone, beside other writers, and when the disk or the power fails.
import json
import tasks
import server/scenarios { close, kill, power_loss, set_disk_fault, start }
import ../draft { Draft, Edit }
import ../helpers { readme_story }
import ../report { Report }
import ./editor {
  add_scene, changed, check, check_story, is_refused, reach, read_story, receive, saved,
  scene_names, send, send_edit, send_together, story_now, summaries, undo, undone, with_server,
}

with scenarios

// Ann has sent the README's story. The scenario is given that story as it was read back.
fn with_anns_story(scenario: fn(Draft)) {
  with_server(() => {
    expect send_edit("ann", readme_story) == saved(1)
    scenario(story_now())
  })
}

fn tag_hall(connection: Str, seen: Int, tag: Str) -> Text {
  hall = draft.Scene { name: "hall", revision: seen, tags: [tag] }
  send_edit(connection, json.encode(Edit { scenes: [hall] }))
}

fn hall_now() -> draft.Scene {
  story_now().scenes.first_where(scene => scene.name == "hall") else panic("there's no hall")
}

// The story at a later revision, which only these scenes and variables share.
fn stamped(story: Draft, revision: Int, names: [Str]) -> Draft {
  var later = Draft { ..story, revision }
  for edit variable in later.variables {
    if names.has(variable.name) { variable.revision = revision }
  }

  for edit scene in later.scenes {
    if names.has(scene.name) { scene.revision = revision }
  }

  later
}

// ## One writer

test "an undo needs an edit, has no fields, and can't itself be undone" {
  with_server(() => {
    expect is_refused(send("ann", undo), "nothing_to_undo")
    expect is_refused(send("ann", `{"id":2,"type":"undo","revision":1}`), "bad_request", id: 2)
    expect send_edit("ann", readme_story) == saved(1)
    expect send("ann", `{"id":3,"type":"undo"}`)
      == `{"type":"saved","id":3,"revision":2,"undone":1}`
    expect story_now() == Draft { revision: 2, variables: [], scenes: [] }
    expect is_refused(send("ann", undo), "nothing_to_undo")
  })
}

test "a writer tries a change and undoes it, and other editors are told" {
  with_anns_story(first => {
    roof = `{"scenes":[{"name":"roof","revision":1,"tags":["reveals twin"],"choices":[`
      + `{"label":"Duel","when":"ann >= 2","to":"duel"}]}]}`
    expect send_edit("ann", roof) == saved(2)
    expect summaries(send("ann", reach(2, "duel"))) == ["2 search 1 reachable"]
    expect read_story("bo").contains(`"when":"ann >= 2","set":{},"add":{},"to":"duel"`)

    expect send("ann", undo) == undone(3, 2)
    expect receive("bo") == changed(3)
    expect story_now() == stamped(first, 3, ["roof"])
    expect send("ann", check(1))
      .contains(`"revision":3,"stale":false,"search":2,"dead_scenes":["duel"]`)
  })
}

test "one undo takes back all that an edit added, replaced and removed" {
  with_anns_story(first => {
    changes = `{"remove_scenes":[{"name":"duel","revision":1}],`
      + `"scenes":[{"name":"roof","revision":1},{"name":"attic"}],`
      + `"variables":[{"name":"key"},{"name":"ann","revision":1,"max":9}]}`
    expect send_edit("ann", changes) == saved(2)
    expect send("ann", undo) == undone(3, 2)
    expect story_now() == stamped(first, 3, ["duel", "roof", "ann"])
  })
}

test "each undo goes back one more edit of the same scene" {
  with_anns_story(first => {
    for at, tag in ["a", "b", "c"] { expect tag_hall("ann", at + 1, tag) == saved(at + 2) }
    expect send_together("ann", [undo, undo]) == "{undone(5, 4)}\n{undone(6, 3)}"
    expect hall_now().tags == ["a"]

    expect tag_hall("ann", 6, "d") == saved(7)
    expect send("ann", undo) == undone(8, 7)
    expect send("ann", undo) == undone(9, 2)
    expect story_now() == stamped(first, 9, ["hall"])
  })
}

test "a connection remembers its last ten edits" {
  with_anns_story(_ => {
    for i in 1..=11 { expect send("ann", add_scene("x{i}")) == saved(i + 1) }
    for i in 0..10 { expect send("ann", undo) == undone(13 + i, 12 - i) }
    expect is_refused(send("ann", undo), "nothing_to_undo")
    expect scene_names("ann") == ["duel", "hall", "roof", "start", "x1"]
  })
}

test "an edit that changed nothing can be undone, and one that was refused doesn't count" {
  with_anns_story(first => {
    expect send("ann", `{"id":2,"type":"edit"}`) == `{"type":"saved","id":2,"revision":2}`
    removal = `{"remove_scenes":[{"name":"duel","revision":1}]}`
    expect is_refused(send_edit("ann", removal), "invalid_story")
    expect send("ann", undo) == undone(3, 2)
    expect story_now() == stamped(first, 3, [])
  })
}

test "a connection forgets its edits when it closes" {
  with_anns_story(first => {
    close("ann")
    expect is_refused(send("ann", undo), "nothing_to_undo")
    expect story_now() == first
  })
}

// ## Several writers

test "an undo takes back only its own connection's edit, and outlasts the server" {
  with_anns_story(first => {
    expect tag_hall("ann", 1, "a") == saved(2)
    expect send("bo", add_scene("attic")) == saved(3)
    expect is_refused(send("cy", undo), "nothing_to_undo")
    expect send("ann", undo) == "{changed(3)}\n{undone(4, 2)}"

    var expected = stamped(first, 4, ["hall"])
    expected.scenes.insert(0, draft.Scene { name: "attic", revision: 3 })
    expect story_now() == expected

    kill()
    start([])
    close("ann")
    expect story_now() == expected
    expect is_refused(send("ann", undo), "nothing_to_undo")
  })
}

test "undos that are sent together go back past another writer's scene, and leave it alone" {
  with_server(() => {
    expect send("ann", add_scene("start")) == saved(1)
    for at, tag in ["a", "b"] {
      tagged = draft.Scene { name: "start", revision: at + 1, tags: [tag] }
      expect send_edit("ann", json.encode(Edit { scenes: [tagged] })) == saved(at + 2)
    }

    expect send("bo", add_scene("attic")) == saved(4)
    expect receive("ann") == changed(4)
    expect send_together("ann", [undo, undo]).lines() == [undone(5, 3), undone(6, 2)]
    expect story_now().scenes
      == [draft.Scene { name: "attic", revision: 4 }, draft.Scene { name: "start", revision: 6 }]
  })
}

test "an undo may cut off another writer's scene, and a check then says so" {
  with_server(() => {
    first = `{"scenes":[{"name":"start"}],"variables":[{"name":"x","max":5}]}`
    expect send_edit("ann", first) == saved(1)
    expect send_edit("ann", `{"variables":[{"name":"x","revision":1,"max":9}]}`) == saved(2)
    climb = `{"scenes":[{"name":"top"},{"name":"start","revision":1,"choices":[`
      + `{"add":{"x":1},"to":"start"},{"when":"x >= 8","to":"top"}]}]}`
    expect send_edit("bo", climb) == saved(3)
    expect receive("ann") == changed(3)
    expect check_story() == Report {}

    expect send("ann", undo) == undone(4, 2)
    expect send("ann", check(1)).ends_with(
      `"dead_scenes":["top"],`
        + `"dead_choices":[{"scene":"start","choice":1,"label":"","ranges":{"x":[0,5]}}],`
        + `"stuck":[],"trapped":[{"scene":"start","playthrough":[]}],"unknown":[]}`
    )
  })
}

test "an answer that came before an undo goes stale" {
  with_anns_story(_ => {
    expect send("bo", reach(2, "hall")).contains(`"revision":1,"stale":false,"verdict":"reachable"`)
    expect send("ann", undo) == undone(2, 1)
    expect receive("bo") == changed(2)
    expect summaries(send("bo", reach(3, "hall")))
      == ["3 search 2 invalid there is no scene 'hall'"]
  })
}

test "undos go back as far as another writer's change, and no further" {
  with_anns_story(_ => {
    expect tag_hall("ann", 1, "a") == saved(2)
    expect tag_hall("bo", 2, "b") == saved(3)
    expect tag_hall("ann", 3, "c") == "{changed(3)}\n{saved(4)}"
    expect send("ann", undo) == undone(5, 4)
    for _ in 0..2 { expect is_refused(send("ann", undo), "conflict") }
    expect hall_now() == draft.Scene { name: "hall", revision: 5, tags: ["b"] }
  })
}

test "an undo is still a conflict after another writer has undone their own change" {
  with_anns_story(_ => {
    expect tag_hall("ann", 1, "a") == saved(2)
    expect tag_hall("bo", 2, "b") == saved(3)
    expect send("bo", undo) == undone(4, 3)
    _ = receive("ann")
    expect is_refused(send("ann", undo), "conflict")
  })
}

test "an undo brings back what its edit removed, though that name has come and gone since" {
  with_anns_story(_ => {
    expect send_edit("ann", `{"scenes":[{"name":"attic","tags":["ann's"]}]}`) == saved(2)
    expect send_edit("ann", `{"remove_scenes":[{"name":"attic","revision":2}]}`) == saved(3)
    expect send("bo", add_scene("attic")) == saved(4)
    expect send_edit("bo", `{"remove_scenes":[{"name":"attic","revision":4}]}`) == saved(5)
    _ = receive("ann")
    expect send("ann", undo) == undone(6, 3)
    expect story_now().scenes[0] == draft.Scene { name: "attic", revision: 6, tags: ["ann's"] }
  })
}

test "a writer who hadn't seen an undo can't overwrite it" {
  with_anns_story(_ => {
    expect tag_hall("ann", 1, "a") == saved(2)
    expect send("ann", undo) == undone(3, 2)
    expect is_refused(tag_hall("bo", each(1, 2), "b"), "conflict")
  })
}

test "an undo that's refused changes nothing, and can be made once the way is clear" {
  (obstacle, code) = each(
    (`{"scenes":[{"name":"stairs","choices":[{"to":"attic"}]}]}`, "invalid_story"),
    (`{"scenes":[{"name":"duel"}]}`, "conflict"),
  )

  with_anns_story(first => {
    changes = `{"remove_scenes":[{"name":"duel","revision":1}],`
      + `"scenes":[{"name":"roof","revision":1},{"name":"attic"}],"variables":[{"name":"key"}]}`
    expect send_edit("ann", changes) == saved(2)
    expect send_edit("bo", obstacle) == saved(3)
    expect receive("ann") == changed(3)

    before = story_now()
    expect is_refused(send("ann", undo), code)
    expect story_now() == before

    expect send("bo", undo) == undone(4, 3)
    expect send("ann", undo) == "{changed(4)}\n{undone(5, 2)}"
    expect story_now() == stamped(first, 5, ["duel", "roof"])
  })
}

test "of an undo and an edit of the same scene at once, only one succeeds" {
  with_anns_story(_ => {
    expect tag_hall("ann", 1, "a") == saved(2)
    expect scene_names("bo").size == 4
    (anns, bos) =
      simulate(only: [], () => tasks.all(() => send("ann", undo), () => tag_hall("bo", 2, "b")))
    if anns == undone(3, 2) {
      expect bos.contains(`"code":"conflict"`) and hall_now().tags == ["mentions twin"]
    } else {
      expect anns.contains(`"code":"conflict"`) and bos == saved(3) and hall_now().tags == ["b"]
    }
  })
}

test "writers who edit and undo at once each take back their own edits" {
  with_anns_story(first => {
    replies = simulate(only: [], () => tasks.map_index(3, i => {
      send_together("writer-{i}", [add_scene("s{i}"), add_scene("t{i}"), undo, undo])
    }))

    for i, reply in replies {
      heard = "{reply}\n{receive("writer-{i}")}"
      own = heard.lines().filter(line => line.contains(`"saved"`))
      made = own.map(line => json.parse(line).at("revision").int())
      expect own
        == [saved(made[0]), saved(made[1]), undone(made[2], made[1]), undone(made[3], made[0])]
      expect made[3] == 13 or heard.contains(changed(13))
    }

    expect story_now() == stamped(first, 13, [])
  })
}

// ## Failures

test "an edit that can't be saved isn't remembered, and an undo that can't be is still next" {
  with_anns_story(first => {
    expect tag_hall("ann", 1, "a") == saved(2)
    set_disk_fault(:full)
    expect is_refused(tag_hall("ann", 2, "b"), "not_saved")
    expect is_refused(send("ann", undo), "not_saved")
    set_disk_fault(:ok)
    expect send("ann", undo) == undone(3, 2)
    expect story_now() == stamped(first, 3, ["hall"])
  })
}

test "an undo whose sync fails isn't said to be saved, or to be unsaved" {
  with_anns_story(_ => {
    set_disk_fault(:error)
    expect is_refused(send("ann", undo), "maybe_saved")
  })
}

test "whatever fails, a confirmed undo is kept, and no undo is half made" {
  with_anns_story(first => {
    changes =
      `{"scenes":[{"name":"roof","revision":1},{"name":"attic"}],"variables":[{"name":"key"}]}`
    expect send_edit("ann", changes) == saved(2)
    edited = story_now()
    reply = simulate(() => send("ann", undo))
    power_loss()
    start([])

    after = story_now()
    restored = stamped(first, 3, ["roof"])
    if reply == undone(3, 2) {
      expect after == restored
    } else if is_refused(reply, "not_saved") {
      expect after == edited
    } else {
      expect after == edited or after == restored
    }
  })
}
