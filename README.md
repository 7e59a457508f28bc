# Can Readers Reach This Scene

A TCP server for the writers of a visual novel. Their editors send it scenes, and ask whether an
ending can be reached, or whether a secret can be mentioned before it's revealed. One search answers
all the questions that are waiting, and each "yes" comes with a playthrough.

    stet build
    tmp/main --listen 127.0.0.1:7000 --data data

It keeps one story, in the folder that `--data` names. Anyone who can connect can read and edit it.
A search stops once it has found more than `--max-states` states (1000000), has run for `--max-time`
(10s), or holds about 512 MB. Give the server 2 GB.

## An example
Each message is a JSON object on one line. With the server running, paste this into bash:

```bash
exec 3<>/dev/tcp/127.0.0.1/7000
tr -d '\n' >&3 <<'END'
{"id":1,"type":"edit","variables":[{"name":"ann","min":0,"max":5}],"scenes":[
  {"name":"start","choices":[
    {"label":"Walk her home","add":{"ann":1},"to":"start"},
    {"label":"Listen in","when":"ann >= 1","to":"hall"},
    {"label":"Go up","when":"ann >= 2","to":"roof"}]},
  {"name":"hall","tags":["mentions twin"]},
  {"name":"roof","tags":["reveals twin"],"choices":[{"label":"Duel","when":"ann < 2","to":"duel"}]},
  {"name":"duel"}]}
END
cat >&3 <<'END'

{"id":2,"type":"ask","reach":{"scene":"duel"}}
{"id":3,"type":"ask","reach":{"tag":"mentions twin"},"before":{"tag":"reveals twin"}}
END
head -n 3 <&3
```
```json
{"type":"saved","id":1,"revision":1}
{"type":"answer","id":3,"revision":1,"stale":false,"verdict":"reachable","playthrough":[{"scene":"start","choice":0,"label":"Walk her home","to":"start"},{"scene":"start","choice":1,"label":"Listen in","to":"hall"}],"search":1,"states":4}
{"type":"answer","id":2,"revision":1,"stale":false,"verdict":"unreachable","search":1,"states":11}
```

## Requests
Each has an integer `id` of your choosing, which its one reply repeats. You needn't wait for a reply
before you send the next request. Answers come in the order that they're settled.

| `type` | Fields | Reply |
|-|-|-|
| `read` | | `story`, with `revision`, `variables` and `scenes` |
| `edit` | any of `variables`, `scenes`, `remove_variables` and `remove_scenes` | `saved`, with the new `revision` |
| `ask` | `reach`, and optionally `when` and `before` | `answer` |

**The story**
- A *variable* has a `name`, and whole numbers from -32768 to 32767 for `min` (0), `max` (1) and
  `initial` (0). So one with only a name is a flag. A score stops at the ends of its range.
- A *scene* has a `name`, `tags` and `choices`. Readers begin at the scene named `start`.
- A *choice* has a `label`, and leads `to` a scene. It's on offer `when` its condition holds, and it
  can `set` some variables and `add` to others.
- A *condition* compares variables and numbers with `==`, `!=`, `<`, `<=`, `>` and `>=`, and combines
  those with `not`, `and`, `or` and parentheses. A name by itself means that it isn't 0.

**An edit** adds or replaces whole scenes and variables, and is saved completely or not at all. Each
scene and variable has the `revision` that last changed it. Send that back to replace it, or send
`{"name":…,"revision":…}` to remove it. If someone else has changed it since, the edit is refused.
Other editors are sent `{"type":"changed","revision":…}`.

**A question** asks whether a reader can be at `reach` while `when` holds, without ever having been
at `before`. Each place is `{"scene":…}`, or `{"tag":…}` for any scene with that tag.

| `verdict` | Meaning |
|-|-|
| `reachable` | `playthrough` lists the choices. `choice` counts from 0 within its `scene`. |
| `unreachable` | Everything that could lead there was explored. |
| `unknown` | `reason` is `state_limit`, `time_limit`, `memory_limit`, `length_limit` or `internal_error`. Asking it apart from other questions may settle it. |
| `invalid` | `reason` says which name the story doesn't have, or what's wrong with the condition. |

An answer is about its `revision`, and `stale` is true if the story had been edited by the time it
was sent. Any message with a later revision makes it stale too. `search` numbers the search that it
came from, and `states` is how many states that had found.

**A refusal** has the type `refused`, a `message`, and a `code`: `bad_request`, `too_large`,
`conflict`, `invalid_story`, `busy`, `not_saved` or `maybe_saved`. Only the last may have changed the
story.

## How it works
- `outlook` finds, for each scene, the questions that are still ahead and the variables that may
  still decide them. A state has only those variables, which is what merges states.
- `search` explores the states. `verdict` runs it within its limits, and replays each example.
- `audit` goes over the states again before anything is called unreachable.
- `talk` handles a connection, and trades questions for answers with `searcher` through `desk`.
- `state` saves the writers' `draft`, and `compile` turns that into a `story` that can be played.

## What's proved
These are stated against the rules of play in src/meaning.stet, which share no code with the search.
- **Every example plays through** from the start to the moment that was asked about. This is checked
  on every call, by a replay that's proved to follow those rules.
- **No list of choices reaches a moment that's called unreachable,** however states were merged and
  whatever limit was hit. This too is checked on every call, by an audit that's proved to rule out
  every playthrough. If either check failed, the search's open questions would be answered `unknown`.
- **A reply says reachable or unreachable only if the search did.** It has the revision that the
  answer was filed under, and is labeled stale exactly when that isn't the latest one it's given.

The rest is only tested:
- That the search settles a question at all when it has room, and that names, conditions and effects
  are compiled as they were written. Random stories are compared with a plain model.
- That the right revisions are passed to that labeling, that a playthrough is given the right names,
  and that each question gets one answer, which goes to its asker.
- That confirmed edits survive crashes and aren't overwritten. The store also checks, on every
  change, that a changed story has a new revision.
