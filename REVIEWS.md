# Reviews

## 2027-01-09, of 8db26de
One bug, in the time limit. I saw no wrong verdict, report or stale label, and no panic.

### What I tried
All of it was on the built server.
- About 7,800 random stories against a model of my own, with `--max-states` from 1 to the default:
  verdicts, playthroughs, reports, ranges, and whether asking alone would have beaten `state_limit`.
- About 250,000 random edits and undos by three writers, with odd names and labels, against a model.
- Odd conditions and JSON, lines at the 8 MiB limit, a story at its limit to the byte, and
  playthroughs of 10,000 and 10,001 choices.
- Eight shapes of the largest story, each rewritten 12 times, checked, undone 10 times and restarted.
- Thousands of questions at once about grids, hubs, long plots and scenes with ways back.
- Twelve writers at once, two minutes of edits sent ahead, idle and half-closed connections, 40 kills
  during edits and undos, a second server, a linked folder, damaged files and a file that can't grow.
  I couldn't provoke `maybe_saved`.

### Bug: a search runs far past `--max-time`, and then answers nothing
**Input.** A story of 9,000 scenes with "back" and "next", and 1,000 map scenes for fast travel. It has
no variables. Then 4,096 questions of the form "can a reader get here without using a map?". This
prints the requests:

```python
import json
name = lambda i: f"s{i}" if i else "start"
scenes = [{"name": name(i), "choices": [{"to": f"map{i % 1000}"}]
           + [{"to": name(k)} for k in (i - 1, i + 1) if 0 <= k < 9000]} for i in range(9000)]
scenes += [{"name": f"map{j}", "tags": ["map"],
            "choices": [{"to": name((9 * j + 91 * k) % 9000)} for k in range(100)]} for j in range(1000)]
print(json.dumps({"id": -1, "type": "edit", "scenes": scenes}))
for i in range(4096):
    print(json.dumps({"id": i, "type": "ask", "reach": {"scene": name(2 * i)}, "before": {"tag": "map"}}))
```

**Right answer.** Every question is answered in about `--max-time`. README.md says that it "covers all
of that", and NOTES.md that a search may run past it "only to finish a merge or an audit". Here no
state was explored, so there was nothing to merge or audit. At least some should be `reachable`: all
of them are, and the last takes 0.3 s alone.

**What it did.** At the default of 10 s it took over 30 s, and all 4,096 were `unknown`, with `time_limit`
and `"states":0`. Another writer who asked about `start` meanwhile waited as long. With
`--max-time 1s` it took 33 s, until the log said "the work used up its CPU time".

It shows at smaller sizes too, with `--max-time 1s`:
- 1,000 questions, one for every ninth scene, took 11 s.
- One question is enough. Add the flags `f0` to `f999`, and give "back" and "next" in scene `i` the
  condition `not f{i // 9}`. Asking for `s1`, one choice from the start, before `map` took 2.7 s and
  was `time_limit`. Without `before`, it's `reachable` in 0.2 s.

### For the owner to decide
I saw each of these. They're known gaps or fair choices, but could hurt a writer.
1. **One conflict can block all of a writer's undos.** Ann edits `start`. Bo edits it, and undoes that.
   Ann's undo is a `conflict` each time, though the scene is as she left it, so she can't get to her
   older edits either. This is the first open question in NOTES.md.
2. **An undo can bring back a scene that someone else removed.** Ann removes `attic`. Bo adds an
   `attic`, and removes it. Ann's undo is `saved`, and her `attic` is back. This is the second open
   question, but a rule further down in NOTES.md says that "added again" is a `conflict`.
3. **An undo can cut off someone else's scene, with no warning.** Ann raises a score's `max` from 5
   to 9. Bo adds a scene that needs 8. Ann's undo is `saved`, and Bo's scene is dead.
4. **Undo records have no limit across connections.** With the 2 GB that README.md advises, 17 open
   connections each rewrote a story of 7.5 MB ten times. The 18th was closed during its seventh edit.
   That edit was saved, but got no reply, and none of the seven could be undone.
5. **A scene behind a dead scene can be `unknown`.** `start` can set any of 30 flags, and leads to
   `door` only with a key that nobody gets. `door` alone leads to `end`, if all 30 are set. A report
   lists `door` as dead, but `end` under `unknown`, and a question about `end` gets `state_limit`.
6. **Changing the data folder can lose confirmed edits.** If it's moved and replaced by a copy while
   the server runs, later edits are `saved`, and missing after a restart, with no warning. If its log
   is cut short after a kill, the server starts at an earlier revision, and says so only in its log.
   After a clean stop, it refuses to start without those edits.
7. **Anyone who can connect can remove the whole story,** and only that connection can undo it.

## 2027-01-09, a second review, of 9240b18
Two bugs, both of which need a `--max-time` other than the default. I saw no wrong verdict, false
entry or stale label, no lost edit and no panic. The code hasn't changed, so the review above stands.

### What I tried
All of it was on the built server, and mostly where the first review hadn't looked.
- About 9,000 random stories of up to 300 scenes, with scores of every range, each with a batch of
  questions and a check, at `--max-time` from 1 ms to 1 s. I looked for panics, missing or repeated
  replies, and limits that asking alone would have beaten. I had no model for these verdicts.
- `--max-time` from 0 to a million hours, and stories with few states but many ways between them.
- Checks of a dozen hard shapes, most with 1,000 flags. None ran more than 3 s past its time.
- 300,000 random conditions against a parser of my own, which differed only on unusual spaces.
- Broken Unicode, odd ids, 8 MiB requests made of tiny items, and a report with 113,000 entries.
- Questions and checks beside nonstop edits and reads, also in 2 GB, and a shutdown while busy.
- 2,000 listening editors, editors that stall, and 6,000 connections that edit, undo, ask and check,
  of which half leave without their answers. Memory, disk and open files didn't grow.

### Bug 1: a report says `memory_limit` where the question alone is settled
**Input.** Start the server with `--max-time 2m`. A town has 100 places, with a way from each to every
other, and 13 items to pick up. The vault needs them all, and a key that nobody gets. Ask about the
vault, and check the story. This prints the requests:

```python
import json
name = lambda i: f"p{i}" if i else "start"
items = [f"i{k}" for k in range(13)]
scenes = [{"name": name(i), "choices": [{"to": name(k)} for k in range(100) if k != i]} for i in range(100)]
for k, item in enumerate(items, 1):
    scenes[k]["choices"].append({"set": {item: 1}, "to": name(k)})
scenes[0]["choices"] += [{"when": " and ".join(items + ["key"]), "to": "vault"}, {"to": "end"}]
print(json.dumps({"id": 1, "type": "edit", "variables": [{"name": v} for v in items + ["key"]],
                  "scenes": scenes + [{"name": "vault"}, {"name": "end"}]}))
print(json.dumps({"id": 2, "type": "ask", "reach": {"scene": "vault"}}))
print(json.dumps({"id": 3, "type": "check"}))
```

**Right answer.** `vault` is a dead scene, and choice 99 of `start` is a dead choice. If time ran out,
they could be `unknown` with `time_limit`, but never with `memory_limit`. Rule 7 in NOTES.md says that
asking alone then wouldn't have helped, and "that goes for a report too". README.md says the same.

**What it did.** The question was `unreachable` in 10 s, with 819,200 states and about 120 MB. The check
gave up after 70 s of its 120, with both entries under `unknown` as `memory_limit`. The server had
reached 1 GB, on a machine with 24. So the writer is told that more time won't help, and that asking
is no use. A question about the choice's condition is `unreachable` too.

It also happens at `1m`, and at `10m` in a single scene whose 240 choices each set one of three scores
to one of 80 values.

### Bug 2 (minor): with `--max-time 0`, a question keeps a core busy for 30 s
**Input.** Start the server with `--max-time 0` or `0s`, as someone might who wants no limit. Save a
story in which `start` leads to `e`, and ask only `{"id":1,"type":"ask","reach":{"scene":"e"}}`.

**Right answer.** Either the option is refused, as `-1s` is, or the answer comes at once, as it does
with `1us`. NOTES.md lets a search run past its time "only to finish a merge or an audit".

**What it did.** It took 30 s to answer `time_limit`, and logged "the work used up its CPU time". A check
of the same story took 0.05 s.

### For the owner to decide
These are new, and I saw each. They're fair choices, but could hurt a writer.
1. **An edit, a check and an undo that are sent together don't check the edit.** That's the ticket's
   own use of undo, and README.md says that you needn't wait for replies. The edit cut off the only
   ending, but the report was clean and not stale, since it was about the story after the undo. Only
   its `revision` shows that. A question does the same.
2. **A check can't clear an ordinary epilogue.** Thirty chapters each may set a flag. Then 30 scenes
   each offer one choice if their flag is set, and another if it isn't, so nobody can be stuck. After
   the full 10 s, about half of those scenes were under `unknown` as possibly `stuck`.
3. **An editor that stalls is disconnected, with no message, and loses its undos.** That happened
   after 30 s in the middle of a line, and when the reply to a `read` of 7 MB was left unread for 80 s.
   Neither README.md nor NOTES.md gives these limits.
