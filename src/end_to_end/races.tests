// Edits that come before, during and after questions and checks, and the revision that each reply
// is then about.
import json
import tasks
import server/scenarios { close, send_sigterm, start, wait, write_bytes }
import ../helpers { short_story }
import ../report { Report }
import ./editor {
  changed, check, lists_in, load, position_of, reach, read_story, receive, saved, send, send_ahead,
  send_together, summaries, undo, undone, with_server,
}

with scenarios

// After this, nobody can get to the end of the short story.
const cut_off_the_end = `{"id":1,"type":"edit","scenes":[{"name":"start","revision":1}]}`

// ## An edit comes first

test "a question that follows an edit is about the edited story" {
  with_server(() => {
    load(short_story)
    replies = send_together("ann", [cut_off_the_end, reach(2, "end")]).lines()
    expect replies.size == 2 and replies[0] == saved(2)
    expect replies[1].contains(`"revision":2,"stale":false,"verdict":"unreachable"`)
  })
}

test "a question that follows an edit is about it, even if an earlier question began the search" {
  with_server(() => {
    load(short_story)
    send_ahead("bo", [reach(2, "start")])
    replies = send_together("ann", [cut_off_the_end, reach(3, "end")]).lines()
    expect replies.size == 2 and replies[0] == saved(2)
    expect replies[1].contains(
      `"id":3,"revision":2,"stale":false,"verdict":"unreachable","search":1`
    )
  })
}

test "a check that follows an edit is about it, even if an earlier one began the search" {
  with_server(() => {
    load(short_story)
    send_ahead("bo", [check(2)])
    replies = send_together("ann", [cut_off_the_end, check(3)]).lines()
    expect replies.size == 2 and replies[0] == saved(2)
    expect replies[1].contains(`"id":3,"revision":2,"stale":false,"search":1,"dead_scenes":["end"]`)
  })
}

// ## Another writer's edit comes later

test "an editor hears when its answers have gone stale, and then gets new ones" {
  with_server(() => {
    load(short_story)
    expect summaries(send("ann", reach(2, "end"))) == ["2 search 1 reachable"]
    expect send("bo", cut_off_the_end) == saved(2)
    expect receive("ann") == changed(2)
    expect send("ann", reach(3, "end"))
      .contains(`"revision":2,"stale":false,"verdict":"unreachable"`)
  })
}

test "an editor hears of an edit whose writer's connection was stopped while it was saved" {
  with_server(() => {
    load(short_story)
    expect summaries(send("ann", reach(2, "end"))) == ["2 search 1 reachable"]
    _ = simulate(replay: "task_panic(Disk.sync_yielding, 1)", () => send("bo", cut_off_the_end))
    expect read_story("cy").contains(`"id":1,"revision":2`)
    expect receive("ann") == changed(2)
  })
}

test "whatever fails, an editor that's still connected hears of an edit just if it was saved" {
  with_server(() => {
    load(short_story)
    expect summaries(send("ann", reach(2, "end"))) == ["2 search 1 reachable"]
    _ = simulate(() => send("bo", cut_off_the_end))
    wait(1m)

    heard = write_bytes("ann", "", 1s)
    if heard.is_closed() { return }
    was_saved = json.parse(read_story("cy")).at("revision").int() == 2
    expect heard.bytes().utf8_lossy() == if was_saved { "{changed(2)}\n" } else { "" }
  })
}

test "answers that wait for a slow editor are labeled stale once the story is edited" {
  with_server(() => {
    load(short_story)
    questions = List.filled_by(600, id => reach(id, "end"))
    send_ahead("slow", questions)
    wait(1s)
    expect send("bo", cut_off_the_end) == saved(2)

    replies = receive("slow").lines()
    notice = replies.find(changed(2)) else panic("no notice")
    expect replies.size == 601 and 0 < notice < 600
    expect replies[..notice].all(
      line => line.contains(`"revision":1,"stale":false,"verdict":"reachable"`)
    )
    expect replies[notice + 1..].all(
      line => line.contains(`"revision":1,"stale":true,"verdict":"reachable"`)
    )
  })
}

test "reports that wait for a slow editor are labeled stale once the story is edited" {
  with_server(() => {
    load(short_story)
    send_ahead("slow", List.filled_by(600, id => check(id)))
    wait(1s)
    expect send("bo", cut_off_the_end) == saved(2)

    replies = receive("slow").lines()
    notice = replies.find(changed(2)) else panic("no notice")
    expect replies.size == 601 and 0 < notice < 600
    for at, line in replies {
      labeled = `"revision":1,"stale":` + "{at > notice}" + `,"search":1,"dead_scenes":[]`
      expect at == notice or line.contains(labeled)
    }
  })
}

test "however an edit races with a question, the answer is true of the revision that it names" {
  delay = Duration.from_ms(each(0, 45, 49, 50, 51, 60))
  with_server(() => {
    load(short_story)
    (first, _) = simulate(
      only: [],
      () => tasks.all(
        () => send("ann", reach(2, "end")),
        () => {
          wait(delay)
          send("bo", cut_off_the_end)
        },
      ),
    )

    replies = "{first}\n{receive("ann")}".trim().lines()
    answer = replies.find_where(line => line.contains(`"type":"answer"`)) else panic("no answer")
    if replies[answer].contains(`"revision":2`) {
      expect replies[answer].contains(`"stale":false,"verdict":"unreachable"`)
    } else {
      notice = replies.find(changed(2)) else panic("no notice")
      expect replies[answer].contains(
        `"revision":1,"stale":` + "{notice < answer}" + `,"verdict":"reachable"`
      )
    }
  })
}

// ## The asker's own edit comes later

test "an edit, a question, a check and an undo that are sent together try out the edit" {
  with_server(() => {
    load(short_story)
    lines = [cut_off_the_end, reach(2, "end"), check(3), undo, check(4)]
    replies = send_together("ann", lines).lines()
    expect replies.size == 5 and replies[0] == saved(2)
    undone_at = replies.find(undone(3, 2)) else panic("the undo wasn't saved")

    (answer, first, second) = (position_of(2, replies), position_of(3, replies), replies[4])
    expect replies[answer].contains(
      `"revision":2,"stale":` + "{answer > undone_at}" + `,"verdict":"unreachable"`
    )
    expect replies[first].contains(`"revision":2,"stale":` + "{first > undone_at}")
    expect lists_in(replies[first]) == Report { dead_scenes: ["end"] }
    expect second.contains(`"id":4,"revision":3,"stale":false`) and lists_in(second) == Report {}
  })
}

test "questions share a search unless their own connection's edit comes between them" {
  with_server(() => {
    load(short_story)
    lines = [reach(2, "end"), reach(3, "end"), cut_off_the_end, reach(4, "end"), reach(5, "end")]
    replies = send_together("ann", lines).lines().filter(line => line != saved(2))
    expect summaries(replies.join("\n")) == [
      "2 search 1 reachable",
      "3 search 1 reachable",
      "4 search 2 unreachable",
      "5 search 2 unreachable",
    ]
  })
}

test "an undo that's waiting for a check is made even if its editor leaves, or the server stops" {
  is_shutdown = each(false, true)
  with_server(() => {
    load(short_story)
    expect send("ann", cut_off_the_end) == saved(2)
    send_ahead("ann", [check(2), undo])
    if is_shutdown {
      send_sigterm()
      start([])
    } else {
      close("ann")
      wait(1s)
    }

    expect send("bo", reach(3, "end")).contains(`"revision":3,"stale":false,"verdict":"reachable"`)
  })
}
