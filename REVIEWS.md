# Reviews

## 2027-01-09, of 8db26de
One bug, in the time limit. I saw no wrong verdict, report or stale label, and no panic.

### What I tried
All of it was on the built server.
- About 7,800 random stories against a model of my own, with `--max-states` from 1 to the default:
  verdicts, playthroughs, reports, ranges, and whether asking alone would have beaten `state_limit`.
- About 250,000 random edits and undos by three writers, with odd names and labels, against a model.
- Odd conditions and JSON, lines at the 8 MiB limit, a story at its limit to the byte, and
  playthroughs of 10,000 and 10,001 choices.
- Eight shapes of the largest story, each rewritten 12 times, checked, undone 10 times and restarted.
- Thousands of questions at once about grids, hubs, long plots and scenes with ways back.
- Twelve writers at once, two minutes of edits sent ahead, idle and half-closed connections, 40 kills
  during edits and undos, a second server, a linked folder, damaged files and a file that can't grow.
  I couldn't provoke `maybe_saved`.

### Bug: a search runs far past `--max-time`, and then answers nothing
**Input.** A story of 9,000 scenes with "back" and "next", and 1,000 map scenes for fast travel. It has
no variables. Then 4,096 questions of the form "can a reader get here without using a map?". This
prints the requests:

```python
import json
name = lambda i: f"s{i}" if i else "start"
scenes = [{"name": name(i), "choices": [{"to": f"map{i % 1000}"}]
           + [{"to": name(k)} for k in (i - 1, i + 1) if 0 <= k < 9000]} for i in range(9000)]
scenes += [{"name": f"map{j}", "tags": ["map"],
            "choices": [{"to": name((9 * j + 91 * k) % 9000)} for k in range(100)]} for j in range(1000)]
print(json.dumps({"id": -1, "type": "edit", "scenes": scenes}))
for i in range(4096):
    print(json.dumps({"id": i, "type": "ask", "reach": {"scene": name(2 * i)}, "before": {"tag": "map"}}))
```

**Right answer.** Every question is answered in about `--max-time`. README.md says that it "covers all
of that", and NOTES.md that a search may run past it "only to finish a merge or an audit". Here no
state was explored, so there was nothing to merge or audit. At least some should be `reachable`: all
of them are, and the last takes 0.3 s alone.

**What it did.** At the default of 10 s it took over 30 s, and all 4,096 were `unknown`, with `time_limit`
and `"states":0`. Another writer who asked about `start` meanwhile waited as long. With
`--max-time 1s` it took 33 s, until the log said "the work used up its CPU time".

It shows at smaller sizes too, with `--max-time 1s`:
- 1,000 questions, one for every ninth scene, took 11 s.
- One question is enough. Add the flags `f0` to `f999`, and give "back" and "next" in scene `i` the
  condition `not f{i // 9}`. Asking for `s1`, one choice from the start, before `map` took 2.7 s and
  was `time_limit`. Without `before`, it's `reachable` in 0.2 s.

### For the owner to decide
I saw each of these. They're known gaps or fair choices, but could hurt a writer.
1. **One conflict can block all of a writer's undos.** Ann edits `start`. Bo edits it, and undoes that.
   Ann's undo is a `conflict` each time, though the scene is as she left it, so she can't get to her
   older edits either. This is the first open question in NOTES.md.
2. **An undo can bring back a scene that someone else removed.** Ann removes `attic`. Bo adds an
   `attic`, and removes it. Ann's undo is `saved`, and her `attic` is back. This is the second open
   question, but a rule further down in NOTES.md says that "added again" is a `conflict`.
3. **An undo can cut off someone else's scene, with no warning.** Ann raises a score's `max` from 5
   to 9. Bo adds a scene that needs 8. Ann's undo is `saved`, and Bo's scene is dead.
4. **Undo records have no limit across connections.** With the 2 GB that README.md advises, 17 open
   connections each rewrote a story of 7.5 MB ten times. The 18th was closed during its seventh edit.
   That edit was saved, but got no reply, and none of the seven could be undone.
5. **A scene behind a dead scene can be `unknown`.** `start` can set any of 30 flags, and leads to
   `door` only with a key that nobody gets. `door` alone leads to `end`, if all 30 are set. A report
   lists `door` as dead, but `end` under `unknown`, and a question about `end` gets `state_limit`.
6. **Changing the data folder can lose confirmed edits.** If it's moved and replaced by a copy while
   the server runs, later edits are `saved`, and missing after a restart, with no warning. If its log
   is cut short after a kill, the server starts at an earlier revision, and says so only in its log.
   After a clean stop, it refuses to start without those edits.
7. **Anyone who can connect can remove the whole story,** and only that connection can undo it.
