# Notes

## Rules that must always hold
1. If I'm shown an example, its choices really play from the start to the moment that I asked about.
2. If I'm told that a moment is unreachable, no reader can get there, whatever they choose.
3. If the search hits a limit before my question is settled, I'm told "unknown", and never given a
   guess.
4. Every answer and report is true of the revision that it names, and is labeled stale if the story
   has been edited since.
5. While I stay connected, each of my questions and checks gets exactly one reply, however often it's
   tried, and nobody else gets it. A check changes nothing, and never costs a question its answer.
6. An edit that was confirmed is never lost, in a crash or to a writer who hadn't seen it.
7. If I'm told `state_limit` or `memory_limit`, asking that question alone wouldn't have helped. That
   goes for a report too, wherever I could have asked the same thing as a question.
8. A line that's skipped, or refused with its `id`, costs me none of my other replies.
9. A report hides nothing. Every dead scene, dead choice and scene where a reader can be stuck or
   trapped is in its list, or under `unknown`.
10. An undo is made completely or not at all. Once it's confirmed, all that its edit touched is as it
    was before that edit, apart from revisions, and the rest of the story is unchanged.
11. Nothing that I send after a question or a check changes the story that it's about.

## Other rules
These are the ones that neither SPEC.md nor README.md gives.

### Edits and undos
- An edit is refused if it would leave a choice with a missing scene or variable, or a story that has
  scenes but no `start`. So send an empty scene in place of one that isn't written yet.
- A variable's name is ASCII letters, digits and underscores. It can't begin with a digit, or be
  `and`, `or` or `not`. One choice can't both set a variable and add to it.
- A story may have 10,000 scenes, 1,000 variables and 8,000,000 bytes of JSON, as `read` writes it.
  A scene may have 256 choices, a name or a tag 200 bytes, and a label or a condition 1,000 bytes.
- Every saved edit makes a new revision, and touches whatever it sends, even unchanged. It doesn't
  touch a name that it removes and that wasn't there.
- An undo counts as an edit in all these rules. So it's refused as `too_large` if the story that it
  would leave is, even by a revision's extra digit.
- By rule 6, another writer's change makes an undo a `conflict` even if it left the same contents, if
  I've read it, or if they've undone it. Only my connection's own later edits don't count, once it
  has undone them.
- An edit that's refused as `maybe_saved` can't be undone. If such an edit or undo was in fact saved,
  it stands in the way of an undo as another writer's would.
- An edit that's waiting for a search to begin is still made if its connection breaks, but the
  requests behind it are dropped. At a shutdown it stops waiting, and what it waited for gets no reply.

### When a search begins
- A search begins 50 ms after a question or a check arrives, and takes all that are waiting. Whatever
  arrives later waits for the next one, which comes after that of any checks that were waiting.
- A search is about the story as it was when it began, and an edit doesn't restart it. So a check's
  revision may be later than that of the questions that waited with it.
- A connection may have 4,096 questions and checks open, and the server 8,192 waiting for a search. A
  check no longer counts as waiting once the questions that waited with it have begun.

### Answers
- A scene that is both `reach` and `before` doesn't count, so the scene that reveals a secret may
  mention it. A question's `when` is tested after the effects of the choice that led there.
- A question may be called unreachable once its own exploration is complete, while others go on.
  States that only a settled question needed don't count toward `--max-states`.
- An example has at most 10,000 choices. `length_limit` means that there's no example that short, and
  that a reader can go further. To find that out, a search may go over the story a second time.
- A playthrough isn't always the shortest one, in an answer or in a report.
- If the server runs out of memory just compiling a batch, its questions are told `internal_error`.

### Reports
- A check can follow a reader for more than 10,000 choices, so it may settle what a question would be
  told `length_limit` about. Its playthroughs get their room in order, through `stuck` and then
  `trapped`.
- Whatever the limits, these are never under `unknown`: `start` as a dead scene; any entry for a scene
  that's listed as dead; a choice with no condition; being stuck in an ending; and being trapped in a
  scene that leads to no loop of scenes, or that leads to an ending by choices with no condition.
- If a check's search is lost, all that it might have found is `unknown`, with `internal_error`. If
  the server can't even list that, the check is refused as `busy`.
- An entry is `internal_error` too, and not `memory_limit`, if its question was settled but the
  process then ran out of memory, as it may with less than README.md asks for.

### How the time is shared
- A search may run past `--max-time` only to finish a merge or an audit, or the few passes over the
  story that it takes to begin a try or write a report.
- Questions are compiled in order, for at least 0.1 s. Any that are left when the time is up are told
  `time_limit`, even if they're invalid.
- Tries go in turns, the shortest first. A question's first is 1/65,536 of `--max-time`, or longer in
  a large story, and each later one four times as long. The last question left gets all the time that
  remains, and so does one that's asked alone. Setting a try up counts toward its time once that takes
  more than a few passes over the story.
- The tries begin when the shared search hits a limit, or at half time. Then it's only paused, and
  goes on after the tries of up to a sixteenth of `--max-time`, unless one of them needs its room. So
  it isn't finished if those tries use up the rest, and a question that needs more than a sixteenth
  alone can be told `time_limit` beside a slow one.
- If there isn't time for even one try each, they go in the order asked, and the rest are told
  `time_limit`, however cheap. In a story of 10,000 scenes, from a hundred to a thousand fit in the
  default time.
- In a check, hard parts of a story don't use up the time before easy parts are tried. Half of it goes
  to ever longer tries for all that's still open, and half to tries for its parts, the shortest first.
  Entries that depend on the same variables are tried together before any of them is tried alone.
- A check explores for at most half of the time that it has left, to leave time for the audit. So a
  story that needs over about a quarter of `--max-time` in one piece may be left with `time_limit`.

### Lines and connections
- A field that the protocol doesn't have is refused, and so is one that's given twice. The message
  says that a field was repeated, unless that's nested over 10,000 levels deep. A line that's over
  8 MiB, or that isn't a JSON object with exactly one integer `id`, also closes the connection.
- A client that closes only its sending side still gets its answers, and its last line needs no
  newline. Questions aren't saved, so ask again after a disconnection or a restart.
