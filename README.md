# Can Readers Reach This Scene

A TCP server for the writers of a visual novel. Their editors send it scenes, and ask whether an
ending can be reached, or whether a secret can be mentioned before it's revealed. One search answers
all the questions that are waiting, and each "yes" comes with a playthrough. Before a release, one
check reports what's broken anywhere in the story.

    stet build
    tmp/main --listen 127.0.0.1:7000 --data data

It keeps one story, in the folder that `--data` names. Anyone who can connect can read and edit it.
Questions that a shared search leaves unsettled are tried again, each alone, and `--max-time` (10s)
covers all of that, and can't be zero. At any one time it holds up to `--max-states` states (1000000)
or about 512 MB. Merging states can take over twice that memory, so give the server 2 GB. Each
connection also keeps what its last 10 edits replaced or removed, which is about 80 MB if each
rewrote the largest story.

## An example
Each message is a JSON object on one line. With the server running, paste this into bash:

```bash
exec 3<>/dev/tcp/127.0.0.1/7000
tr -d '\n' >&3 <<'END'
{"id":1,"type":"edit","variables":[{"name":"ann","min":0,"max":5}],"scenes":[
  {"name":"start","choices":[
    {"label":"Walk her home","add":{"ann":1},"to":"start"},
    {"label":"Listen in","when":"ann >= 1","to":"hall"},
    {"label":"Go up","when":"ann >= 2","to":"roof"}]},
  {"name":"hall","tags":["mentions twin"]},
  {"name":"roof","tags":["reveals twin"],"choices":[{"label":"Duel","when":"ann < 2","to":"duel"}]},
  {"name":"duel"}]}
END
cat >&3 <<'END'

{"id":2,"type":"ask","reach":{"scene":"duel"}}
{"id":3,"type":"ask","reach":{"tag":"mentions twin"},"before":{"tag":"reveals twin"}}
END
head -n 3 <&3
```
```json
{"type":"saved","id":1,"revision":1}
{"type":"answer","id":3,"revision":1,"stale":false,"verdict":"reachable","playthrough":[{"scene":"start","choice":0,"label":"Walk her home","to":"start"},{"scene":"start","choice":1,"label":"Listen in","to":"hall"}],"search":1,"states":4}
{"type":"answer","id":2,"revision":1,"stale":false,"verdict":"unreachable","search":1,"states":11}
```

Then check the whole story:

```bash
echo '{"id":4,"type":"check"}' >&3
head -n 1 <&3
```
```json
{"type":"report","id":4,"revision":1,"stale":false,"search":2,"dead_scenes":["duel"],"dead_choices":[{"scene":"roof","choice":0,"label":"Duel","ranges":{"ann":[2,5]}}],"stuck":[{"scene":"roof","playthrough":[{"scene":"start","choice":0,"label":"Walk her home","to":"start"},{"scene":"start","choice":0,"label":"Walk her home","to":"start"},{"scene":"start","choice":2,"label":"Go up","to":"roof"}]}],"trapped":[],"unknown":[]}
```
The duel needs `ann < 2`, but everyone on the roof has from 2 to 5, and so is stuck there.

Take the edit back, which leaves the story empty again:

```bash
echo '{"id":5,"type":"undo"}' >&3
head -n 1 <&3
```
```json
{"type":"saved","id":5,"revision":2,"undone":1}
```

## Requests
Each has an integer `id` of your choosing, which its one reply repeats. You needn't wait for a reply
before you send the next request, but you may be disconnected if you get more than 32 MiB ahead of
what you've read. Answers come in the order that they're settled. A line that's empty, or has only
spaces, tabs and carriage returns, is skipped with no reply.

So you can try a change by sending an edit, a check and an undo together. An answer or a report has
every edit that was confirmed before you asked for it. It has none of the edits and undos that your
connection sent afterward, though it may have other writers'. For that, an edit or an undo waits until
the searches for your earlier questions and checks have begun, and your later requests wait behind
it. Nobody else's edits wait.

| `type` | Fields | Reply |
|-|-|-|
| `read` | | `story`, with `revision`, `variables` and `scenes` |
| `edit` | any of `variables`, `scenes`, `remove_variables` and `remove_scenes` | `saved`, with the new `revision` |
| `undo` | | `saved`, with the new `revision`, and `undone` |
| `ask` | `reach`, and optionally `when` and `before` | `answer` |
| `check` | | `report` |

**The story**
- A *variable* has a `name`, and whole numbers from -32768 to 32767 for `min` (0), `max` (1) and
  `initial` (0). So one with only a name is a flag. A score stops at the ends of its range.
- A *scene* has a `name`, `tags` and `choices`. Readers begin at the scene named `start`.
- A *choice* has a `label`, and leads `to` a scene. It's on offer `when` its condition holds, and it
  can `set` some variables and `add` to others.
- A *condition* compares variables and numbers with `==`, `!=`, `<`, `<=`, `>` and `>=`, and combines
  those with `not`, `and`, `or` and parentheses. A name by itself means that it isn't 0.

**An edit** adds or replaces whole scenes and variables, and is saved completely or not at all. Each
scene and variable has the `revision` that last changed it. Send that back to replace it, or send
`{"name":…,"revision":…}` to remove it. If someone else has changed it since, the edit is refused.
Other editors are sent `{"type":"changed","revision":…}`.

A large import belongs in one edit. Each edit checks the whole story, so 10,000 scenes take under a
second that way, and about a minute one at a time.

**An undo** takes back the latest edit from this connection that hasn't been undone yet. What that
edit added is removed, and what it replaced or removed is put back as it was. `undone` is the revision
that the edit had made.
- It's saved as an edit is, completely or not at all. It makes a new revision, whatever it puts back
  has that revision, and other editors are sent `changed`.
- Each further undo goes back one more edit. An undo can't itself be undone.
- A connection remembers up to 10 edits that were confirmed with `saved`, even ones that changed
  nothing. It forgets the oldest to make room, and all of them when it closes. With none left, an undo
  is refused as `nothing_to_undo`.
- It never overwrites what someone else has written. If they've changed something that the edit
  touched, it's refused as `conflict`, unless the edit removed that thing and it's gone again. If
  their scenes would be left invalid, it's refused as `invalid_story`, but not if they'd only become
  unreachable. After any refusal, the same edit is still the next to undo.

**A question** asks whether a reader can be at `reach` while `when` holds, without ever having been
at `before`. Each place is `{"scene":…}`, or `{"tag":…}` for any scene with that tag.

| `verdict` | Meaning |
|-|-|
| `reachable` | `playthrough` lists the choices. `choice` counts from 0 within its `scene`. |
| `unreachable` | Everything that could lead there was explored. |
| `unknown` | `reason` is `state_limit`, `time_limit`, `memory_limit`, `length_limit` or `internal_error`. A limit on states, memory or length is one that it hits even alone. If time ran out before that was known, it's `time_limit`. |
| `invalid` | `reason` says which name the story doesn't have, or what's wrong with the condition. |

An answer is about its `revision`, and `stale` is true if the story had been edited by the time it
was sent. Any message with a later revision makes it stale too. `search` numbers the search that it
came from, whose further tries share its number and revision. `states` is how many states were held,
after merging, by the try that gave the verdict.

**A check** gets a report, which has `revision`, `stale` and `search` as an answer does, and five
lists. An *ending* is a scene with no choices. A reader is *stuck* in a scene that has choices, when
none is on offer. A reader is *trapped* when no further choices can bring them to an ending, or leave
them stuck.

| List | Has an entry for each | Entry |
|-|-|-|
| `dead_scenes` | scene that no reader can be at | its name |
| `dead_choices` | choice that's never on offer, in a scene that isn't dead | `scene`, `choice`, `label`, `ranges` |
| `stuck` | scene where a reader can be stuck | `scene`, `playthrough` |
| `trapped` | scene where a reader can be trapped | `scene`, `playthrough` |
| `unknown` | possible entry of those four that wasn't settled | `list`, `scene`, `reason`, and `choice` for a choice |

- Lists are sorted by the bytes of the scene's name, and then by choice. `unknown` is first grouped by
  `list`, in the table's order, and its `reason` is as in an answer.
- `ranges` gives each variable that the choice's condition names, with the least and the greatest
  value that a reader can have in that scene.
- A `playthrough` ends with the reader stuck or trapped in that scene. A report's playthroughs total
  at most 10,000 choices, so an entry leaves out one that wouldn't fit.
- Whatever the limits, a scene is never under `unknown` as `stuck` if it has a choice with no
  condition, or if its choices cover one variable's range. For that, take those whose conditions test
  just that variable, by itself or against numbers: one of them has to be on offer for every value
  from its `min` to its `max`. So `f` and `not f` will do, and so will `love < 3` and `love >= 3`. Any
  other scene may be `unknown` though nobody can be stuck, as with `a and b`, `not a` and `not b`.
- Questions that are waiting are answered first. Then the checks that waited with them share a search
  of their own, under the same limits, with one `--max-time` for all its work.

**A refusal** has the type `refused`, a `message`, and a `code`: `bad_request`, `too_large`,
`conflict`, `invalid_story`, `nothing_to_undo`, `busy`, `not_saved` or `maybe_saved`. Only the last
may have changed the story.

## How it works
- `outlook` finds, for each scene, the questions that are still ahead and the variables that may
  still decide them. A state has only those variables, which is what merges states.
- `search` explores the states, and merges them further as questions are settled. `verdict` runs it
  within its limits, and replays each example.
- `schedule` runs the shared search and then the tries, and shares out the time among them.
- `audit` goes over the states again before anything is called unreachable.
- For a check, `prospect` finds the scenes whose shape settles whether readers are trapped, `offer`
  finds those whose conditions leave nobody stuck, and `suspect` lists what may still belong in the
  report.
- `survey` explores the states that `focus` says may decide some suspects. `chart` audits what it
  found, `ruling` rules from that, and `report` writes the lists.
- `inquiry` keeps the rulings, and tries a lone suspect by the search that its question would get.
  `agenda` shares the time between the whole story and its parts, which `family` tells apart.
- `talk` handles a connection, and trades questions for answers with `searcher` through `desk`.
- `state` saves the writers' `draft`, and `compile` turns that into a `story` that can be played.
- `undo` keeps what a connection's edits touched, and turns that into the edit that takes one back.
- `draft_meaning` and `meaning` give the rules of play for those two, and `translation` proves that
  they agree. `check_meaning` says what a report's entries mean. They're only for proofs.

## What's proved
The proofs say that what you're told is true. They'd allow a server that refused every edit and
answered everything `unknown`, so it's only tested that you get a useful reply, and in time. It's also
only tested that conditions and JSON are read as you wrote them, and that the proved parts are passed
the right values.

**Answers and reports.** The first four rules are checked on every call, by replays and audits that
are proved to be enough. A search that failed one would be dropped, and whatever no other search
settled would be `unknown`.
- **Every example plays through** from the start to the moment that was asked about. Each move has
  the right scene, label and destination.
- **No list of choices reaches a moment that's called unreachable,** however states were merged and
  whatever limit was hit.
- **Every entry in a report's first four lists is true.** No reader gets to a dead scene. Some get
  to a dead choice's scene, but none is offered it, and its ranges are exact, for just the variables
  that its condition names. A reader can be stuck or trapped where the report says so, and each
  playthrough ends that way.
- **A report hides nothing.** Every dead scene, dead choice and scene where a reader can be stuck or
  trapped is in its list or under `unknown`, whatever limit was hit.
- **The story that's searched is the one that's saved,** with the same start, scenes, tags, choices,
  effects, ranges and initial values. A question's places are just the scenes that it names.
- **A reply says what the search found.** It says reachable or unreachable only if the search did,
  and any other outcome of a valid question is sent as `unknown`. A report's lists are sent unchanged.
- **An answer or a report is labeled stale exactly when its revision isn't the saved story's,** which
  is read again for each message. A search is given the revision that it explores, and every change to
  the story makes a new revision.

The rules of play behind these are in src/draft_meaning.stet and src/check_meaning.stet. They share no
code with the search. With the compiler they share only the numbering of variables, which is proved,
and the parser of conditions, which isn't.

**Edits and undos.** These proofs, and those about revisions, take the store's word for how its tables
work. An edit or an undo is confirmed only after the store says that it's saved.
- **An edit that succeeds is made whole, and changes nothing else.** It replaces or removes only what
  it gave the latest revision of, and brings back something that was removed only if it's sent as new.
- **An undo that succeeds puts back all that its edit touched, and changes nothing else.** It's proved
  that an edit records just what it touched, as that was before, and that an undo restores such a
  record whole, apart from revisions. Keeping the records, and picking the right one, is only tested.
- **An undo overwrites nothing that was written since its edit.** All that the edit wrote must still
  be at the revision that it made, unless this connection has changed it and undone that. All that
  the edit removed must be missing. So if someone has added such a thing and removed it again, the
  undo still brings it back.

The store also checks, on every change, that the story and whatever was changed have a new revision.

The rest is only tested:
- That a condition's text is parsed as it was written, and that JSON is read and written correctly.
- That a valid edit or question is accepted, and that the search settles a question when it has room.
  Random stories are compared with a plain model, both directly and through edits, power failures and
  the protocol. The claims would let every answer be `unknown`, so it's these tests that check that
  the limit on states or on length was really reached.
- That a question told `state_limit` or `memory_limit` hits that limit alone too, and that cheap
  questions are tried in time, in any order.
- That a check settles what it has room and time for, since the claims would let everything be
  `unknown`. Random stories are compared with the model here too. So it's only tested what's never
  under `unknown`, that its reasons are right, and that easy parts of a story are tried in time.
- The order of a report's lists, that nothing is in them twice, and which playthroughs are left out.
- That a blank line or a repeated field costs no other reply.
- That the proved parts are passed the right values: a request's edit or question, the saved draft,
  the revision that an undo made, and a search's verdicts, report and revision on their way through
  the desk.
- That each question gets one answer, which goes to its asker, however often it's tried and even if
  a search panics. It's proved only that, however a search ends, the desk is told to answer the
  questions that it left.
- That each check gets one reply, after the questions that waited with it, and changes nothing. It's
  proved only that, however its search ends, the desk is told to reply.
- That an answer or a report has the edits that were confirmed before its request, and none that its
  connection sent later.
- That editors are sent `changed`, whatever happens to the writer's connection.
- That a connection keeps the records of its last 10 confirmed edits, that an undo is given the right
  one and names it in `undone`, and that it's accepted when nothing is in its way. Several writers'
  random edits and undos are compared with a plain model.
- That a refused edit or undo changes nothing, and that a confirmed one survives crashes.
- The limits on sizes, time and memory.
