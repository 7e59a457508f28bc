// Editors that stop partway through sending or reading, and those that are only idle.
import json
import server/scenarios { close, wait, write_bytes }
import ../draft { Edit }
import ./editor {
  add_scene, changed, is_refused, receive, saved, send, send_edit, undo, undone, with_server,
}

with scenarios

test "an editor that's silent in the middle of a line is disconnected, and an idle one isn't" {
  with_server(() => {
    expect send("ann", add_scene("start")) == saved(1)
    expect send("bo", add_scene("attic")) == saved(2)
    expect receive("ann") == changed(2)

    before = write_bytes("ann", `{"id":9,"ty`, 29s)
    expect before.bytes().is_empty() and not before.is_closed()
    after = write_bytes("ann", "", 2s)
    expect after.bytes().is_empty() and after.is_closed()
    close("ann")
    expect is_refused(send("ann", undo), "nothing_to_undo")

    wait(2m)
    expect send("bo", undo) == undone(3, 2)
  })
}

test "an editor that leaves a reply unread for a minute is disconnected" {
  (pause, is_disconnected) = each((55s, false), (65s, true))
  with_server(() => {
    // This is more than the network holds for an editor that isn't reading.
    large = draft.Scene { name: "start", tags: List.filled(2_000, "t".repeat(100)) }
    expect send_edit("ann", json.encode(Edit { scenes: [large] })) == saved(1)
    _ = write_bytes("ann", `{"id":1,"type":"read"}` + "\n", 0s)
    wait(pause)

    reply = write_bytes("ann", "", 1s)
    expect reply.is_closed() == is_disconnected
    expect reply.bytes().ends_with("}]}\n") == not is_disconnected
  })
}
