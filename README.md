# Can Readers Reach This Scene

This is a TCP server for the writers of a visual novel, in which a reader's choices set flags and
change scores. The writers' editors send it the scenes, and it keeps the story for all of them. A
writer can then:
- **Ask a question,** such as whether an ending can be reached, or whether a secret can be mentioned
  before it's revealed. Each "yes" comes with a list of choices that leads there.
- **Check the whole story** for scenes that nobody reaches, choices that nobody is offered, and places
  where a reader can't go on or can never finish.
- **Undo an edit,** after trying it out.

## An example
Build the server and start it. It makes the folder `data`, and keeps the story there.

```sh
stet build
tmp/main --listen 127.0.0.1:7000 --data data
```

Each message is a JSON object on one line. Paste this into bash, in another terminal. It saves a story
of four scenes, and asks whether a reader can get to the duel, and whether they can hear of the twin
before that's revealed.

```bash
exec 3<>/dev/tcp/127.0.0.1/7000
tr -d '\n' >&3 <<'END'
{"id":1,"type":"edit","variables":[{"name":"ann","min":0,"max":5}],"scenes":[
  {"name":"start","choices":[
    {"label":"Walk her home","add":{"ann":1},"to":"start"},
    {"label":"Listen in","when":"ann >= 1","to":"hall"},
    {"label":"Go up","when":"ann >= 2","to":"roof"}]},
  {"name":"hall","tags":["mentions twin"]},
  {"name":"roof","tags":["reveals twin"],"choices":[{"label":"Duel","when":"ann < 2","to":"duel"}]},
  {"name":"duel"}]}
END
cat >&3 <<'END'

{"id":2,"type":"ask","reach":{"scene":"duel"}}
{"id":3,"type":"ask","reach":{"tag":"mentions twin"},"before":{"tag":"reveals twin"}}
END
head -n 3 <&3
```
```json
{"type":"saved","id":1,"revision":1}
{"type":"answer","id":3,"revision":1,"stale":false,"verdict":"reachable","playthrough":[{"scene":"start","choice":0,"label":"Walk her home","to":"start"},{"scene":"start","choice":1,"label":"Listen in","to":"hall"}],"search":1,"states":4}
{"type":"answer","id":2,"revision":1,"stale":false,"verdict":"unreachable","search":1,"states":11}
```
A reader who walks Ann home and then listens in hears of the twin too early, and nobody gets to the
duel. To see why, check the whole story:

```bash
echo '{"id":4,"type":"check"}' >&3
head -n 1 <&3
```
```json
{"type":"report","id":4,"revision":1,"stale":false,"search":2,"dead_scenes":["duel"],"dead_choices":[{"scene":"roof","choice":0,"label":"Duel","ranges":{"ann":[2,5]}}],"stuck":[{"scene":"roof","playthrough":[{"scene":"start","choice":0,"label":"Walk her home","to":"start"},{"scene":"start","choice":0,"label":"Walk her home","to":"start"},{"scene":"start","choice":2,"label":"Go up","to":"roof"}]}],"trapped":[],"unknown":[]}
```
The duel needs `ann < 2`, but everyone on the roof has from 2 to 5, and so is stuck there.

Take the edit back, which leaves the story empty again:

```bash
echo '{"id":5,"type":"undo"}' >&3
head -n 1 <&3
```
```json
{"type":"saved","id":5,"revision":2,"undone":1}
```

## Running the server
| Option | Default | Meaning |
|-|-|-|
| `--listen HOST:PORT` | required | Editors connect at this address. |
| `--data FOLDER` | required | The server keeps one story in this folder. |
| `--max-states N` | 1000000 | A search stops once it holds more states than this. It has to be at least 1. |
| `--max-time TIME` | 10s | All the work for the questions that waited together gets this long, and so does a check. It can't be zero. |

A *state* is a scene that a reader can be in, together with the values that they can have there. A
search also stops once its states take about 512 MB. Whatever it hasn't settled by then is `unknown`.

| Exit code | Meaning |
|-|-|
| 0 | The server was told to stop, as by SIGTERM. |
| 1 | It couldn't listen at that address, or failed in some other way. |
| 2 | An option is missing or wrong, and the message names it. |
| 3 | Another server is using the data folder. |
| 4 | The data is damaged. |

Know these limits before you rely on it:
- **There are no accounts.** Anyone who can connect can read and edit the story.
- **Don't move or replace the data folder while the server runs.** A later edit may be confirmed with
  `saved`, and yet be missing after a restart.
- **Give the server 2 GB,** since a search can briefly take over twice its 512 MB.
- **That doesn't cover many connections' undo records.** Each connection keeps what its last 10 edits
  replaced or removed, which is about 80 MB if each rewrote the largest story. Eighteen connections
  that each rewrote a story of about 7 MB ten times took 1.8 GB.
- **An editor that stalls is disconnected with no message, and so loses its undos.** That happens
  after 30 seconds of silence in the middle of a line, or 60 without reading a reply that's being
  sent. An idle editor isn't disconnected.

NOTES.md has the finer rules, such as the largest sizes and how the time is shared.

## Requests
Each request has an integer `id` of your choosing, which its one reply repeats. You needn't wait for a reply
before you send the next request, but you may be disconnected if you get more than 32 MiB ahead of
what you've read. Answers come in the order that they're settled. A line that's empty, or has only
spaces, tabs and carriage returns, is skipped with no reply.

So you can try a change by sending an edit, a check and an undo together. An answer or a report has
every edit that was confirmed before you asked for it. It has none of the edits and undos that your
connection sent afterward, though it may have other writers'. For that, an edit or an undo waits until
the searches for your earlier questions and checks have begun, and your later requests wait behind
it. Nobody else's edits wait.

| `type` | Fields | Reply |
|-|-|-|
| `read` | | `story`, with `revision`, `variables` and `scenes` |
| `edit` | any of `variables`, `scenes`, `remove_variables` and `remove_scenes` | `saved`, with the new `revision` |
| `undo` | | `saved`, with the new `revision`, and `undone` |
| `ask` | `reach`, and optionally `when` and `before` | `answer` |
| `check` | | `report` |

**The story**
- A *variable* has a `name`, and whole numbers from -32768 to 32767 for `min` (0), `max` (1) and
  `initial` (0). So one with only a name is a flag. A score stops at the ends of its range.
- A *scene* has a `name`, `tags` and `choices`. Readers begin at the scene named `start`.
- A *choice* has a `label`, and leads `to` a scene. It's on offer `when` its condition holds, and it
  can `set` some variables and `add` to others.
- A *condition* compares variables and numbers with `==`, `!=`, `<`, `<=`, `>` and `>=`, and combines
  those with `not`, `and`, `or` and parentheses. A name by itself means that it isn't 0.

**An edit** adds or replaces whole scenes and variables, and is saved completely or not at all. Each
scene and variable has the `revision` that last changed it. Send that back to replace it, or send
`{"name":…,"revision":…}` to remove it. If someone else has changed it since, the edit is refused.
Other editors are sent `{"type":"changed","revision":…}`.

A large import belongs in one edit. Each edit checks the whole story, so 10,000 scenes take under a
second that way, and about a minute one at a time.

**An undo** takes back the latest edit from this connection that hasn't been undone yet. What that
edit added is removed, and what it replaced or removed is put back as it was. `undone` is the revision
that the edit had made.
- It's saved as an edit is, completely or not at all. It makes a new revision, whatever it puts back
  has that revision, and other editors are sent `changed`.
- Each further undo goes back one more edit. An undo can't itself be undone.
- A connection remembers up to 10 edits that were confirmed with `saved`, even ones that changed
  nothing. It forgets the oldest to make room, and all of them when it closes. With none left, an undo
  is refused as `nothing_to_undo`.
- It never overwrites what someone else has written. If they've changed something that the edit
  touched, it's refused as `conflict`, unless the edit removed that thing and it's gone again. If
  their scenes would be left invalid, it's refused as `invalid_story`, but not if they'd only become
  unreachable. After any refusal, the same edit is still the next to undo.

**A question** asks whether a reader can be at `reach` while `when` holds, without ever having been
at `before`. Each place is `{"scene":…}`, or `{"tag":…}` for any scene with that tag.

| `verdict` | Meaning |
|-|-|
| `reachable` | `playthrough` lists the choices. `choice` counts from 0 within its `scene`. |
| `unreachable` | Everything that could lead there was explored. |
| `unknown` | `reason` is `state_limit`, `time_limit`, `memory_limit`, `length_limit` or `internal_error`. A limit on states, memory or length is one that it hits even alone. If time ran out before that was known, it's `time_limit`. |
| `invalid` | `reason` says which name the story doesn't have, or what's wrong with the condition. |

An answer is about its `revision`, and `stale` is true if the story had been edited by the time it
was sent. Any message with a later revision makes it stale too. Questions that wait together share one
search, and any that it leaves unsettled are then tried alone. `search` is that search's number, which
those tries share, as they do its revision. `states` is how many states the search or the try held
when it gave the verdict.

**A check** gets a report, which has `revision`, `stale` and `search` as an answer does, and five
lists. An *ending* is a scene with no choices. A reader is *stuck* in a scene that has choices, when
none is on offer. A reader is *trapped* when no further choices can bring them to an ending, or leave
them stuck.

| List | Has an entry for each | Entry |
|-|-|-|
| `dead_scenes` | scene that no reader can be at | its name |
| `dead_choices` | choice that's never on offer, in a scene that isn't dead | `scene`, `choice`, `label`, `ranges` |
| `stuck` | scene where a reader can be stuck | `scene`, `playthrough` |
| `trapped` | scene where a reader can be trapped | `scene`, `playthrough` |
| `unknown` | possible entry of those four that wasn't settled | `list`, `scene`, `reason`, and `choice` for a choice |

- Lists are sorted by the bytes of the scene's name, and then by choice. `unknown` is first grouped by
  `list`, in the table's order, and its `reason` is as in an answer.
- `ranges` gives each variable that the choice's condition names, with the least and the greatest
  value that a reader can have in that scene.
- A `playthrough` ends with the reader stuck or trapped in that scene. A report's playthroughs total
  at most 10,000 choices, so an entry leaves out one that wouldn't fit.
- Whatever the limits, a scene is never under `unknown` as `stuck` if it has a choice with no
  condition, or if its choices cover one variable's range. For that, take those whose conditions test
  just that variable, by itself or against numbers: one of them has to be on offer for every value
  from its `min` to its `max`. So `f` and `not f` will do, and so will `love < 3` and `love >= 3`. Any
  other scene may be `unknown` though nobody can be stuck, as with `a and b`, `not a` and `not b`.
- Questions that are waiting are answered first. Then the checks that waited with them share a search
  of their own, under the same limits, with one `--max-time` for all its work.

**A refusal** has the type `refused`, a `message`, and a `code`: `bad_request`, `too_large`,
`conflict`, `invalid_story`, `nothing_to_undo`, `busy`, `not_saved` or `maybe_saved`. Only the last
may have changed the story.

## How it works
The server plays the story from the start, and follows every choice that's on offer. Readers in one
scene count as the same state if they differ only in variables that can't affect the answer any more,
which keeps the number of states small. One such search serves all the questions that are waiting. If
it hits a limit, each remaining question is tried alone, briefly at first and then for longer, so that
a hard question doesn't use up an easy one's time.

A check first lists everything that might be wrong with the story, and then explores in the same way
to confirm or clear each item.

The code that explores isn't trusted. Before a reply is sent, simpler code replays each playthrough,
and goes over the states again to confirm that none was missed. AGENTS.md says which file does what.

## What's proved and what's only tested
`stet prove --thorough` runs the proofs, and `stet test --thorough --scripts` runs the tests.

The proofs say that what you're told is true. They'd allow a server that refused every edit and
answered everything `unknown`, so it's only tested that you get a useful reply, and in time.

### Proved of answers and reports
The first four rules are checked on every call, by that simpler code, and it's proved that its checks
are enough. A search that failed one would be dropped, and whatever no other search settled would be
`unknown`.
- **Every example plays through** from the start to the moment that was asked about. Each move has
  the right scene, label and destination.
- **No list of choices reaches a moment that's called unreachable,** whichever readers were counted as
  the same, and whatever limit was hit.
- **Every entry in a report's first four lists is true.** No reader gets to a dead scene. Some get
  to a dead choice's scene, but none is offered it, and its ranges are exact, for just the variables
  that its condition names. A reader can be stuck or trapped where the report says so, and each
  playthrough ends that way.
- **A report hides nothing.** Every dead scene, dead choice and scene where a reader can be stuck or
  trapped is in its list or under `unknown`, whatever limit was hit.
- **The story that's searched is the one that's saved,** with the same start, scenes, tags, choices,
  effects, ranges and initial values. A question's places are just the scenes that it names.
- **A reply says what the search found.** It says reachable or unreachable only if the search did,
  and any other outcome of a valid question is sent as `unknown`. A report's lists are sent unchanged.
- **An answer or a report is labeled stale exactly when its revision isn't the saved story's,** which
  is read again for each message. A search is given the revision that it explores, and every change to
  the story makes a new revision.

These proofs go by the rules of play in src/draft_meaning.stet and src/check_meaning.stet, which share
no code with the search. They do share two things with the code that prepares a story for searching:
the numbering of variables, which is proved, and the reading of conditions, which isn't.

### Proved of edits and undos
These proofs, and those about revisions, assume that Stet's storage library works as it says. An edit
or an undo is confirmed only after that library says that it's saved.
- **An edit that succeeds is made whole, and changes nothing else.** It replaces or removes only what
  it gave the latest revision of, and brings back something that was removed only if it's sent as new.
- **An undo that succeeds puts back all that its edit touched, and changes nothing else.** It's proved
  that an edit records just what it touched, as that was before, and that an undo restores such a
  record whole, apart from revisions. Keeping the records, and picking the right one, is only tested.
- **An undo overwrites nothing that was written since its edit.** All that the edit wrote must still
  be at the revision that it made, unless this connection has changed it and undone that. All that
  the edit removed must be missing. So if someone has added such a thing and removed it again, the
  undo still brings it back.

It's also checked, on every change, that the story and whatever was changed have a new revision.

### Only tested
Many of the tests compare random stories, or several writers' random edits and undos, with a plain
model. Others simulate power failures and broken connections.
- Conditions and JSON are read as you wrote them, and replies are written correctly.
- The proved parts are passed the right values: your edit or question, the saved story, the revision
  that an undo made, and a search's results and revision on their way to your connection.
- A valid edit or question is accepted, and a question or a check is settled when there's room and
  time. Cheap questions and easy parts of a story are tried in time, in any order.
- The reason for an `unknown` is right. The limit was really reached, and a question that's told
  `state_limit` or `memory_limit` hits that limit alone too.
- The entries that should never be under a report's `unknown` aren't. Its lists are in order and have
  nothing twice, and only the playthroughs that don't fit are left out.
- Each question and check gets one reply, which goes to its asker, even if a search crashes. It's
  proved only that, however a search ends, the code that replies to the rest is called.
- A check is answered after the questions that waited with it, and changes nothing.
- An answer or a report has the edits that were confirmed before its request, and none that its
  connection sent later.
- A blank line or a repeated field costs no other reply.
- Editors are sent `changed`, whatever happens to the writer's connection.
- A connection keeps the records of its last 10 confirmed edits. An undo is given the right one, names
  it in `undone`, and is accepted when nothing is in its way.
- A refused edit or undo changes nothing, and a confirmed one survives crashes.
- The server keeps to its limits on sizes, time and memory, and disconnects an editor that stalls.
