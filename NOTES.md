# Notes

## Rules that must always hold
1. If I'm shown an example, its choices really play from the start to the moment that I asked about.
2. If I'm told that a moment is unreachable, no reader can get there, whatever they choose.
3. If the search hits a limit before my question is settled, I'm told "unknown", and never given a
   guess.
4. Every answer names the revision that it's about, and is labeled stale if the story has been
   edited since.
5. While I stay connected, each of my questions gets exactly one answer, however often it's tried,
   and nobody else gets it.
6. An edit that was confirmed is never lost, in a crash or to a writer who hadn't seen it.
7. If I'm told `state_limit` or `memory_limit`, asking that question alone wouldn't have helped. That
   goes for a report too, wherever I could have asked the same thing as a question.
8. A line that's skipped, or refused with its `id`, costs me none of my other replies.
9. All that a report says is true of the revision that it names, and it's labeled stale if the story
   has been edited since.
10. A report hides nothing. Every dead scene, dead choice and scene where a reader can be stuck or
    trapped is in its list, or under `unknown`.
11. A check gets exactly one reply, changes nothing, and never costs a question its answer.
12. Once an undo is confirmed, all that its edit touched is as it was before that edit, apart from
    revisions, and the rest of the story is unchanged.
13. An undo is made completely or not at all.
14. Nothing that I send after a question or a check changes the story that it's about.

## Other rules
- There are no accounts. Anyone who can connect can read and edit the story.
- A search begins 50 ms after a question or a check arrives, and takes all that are waiting. One that
  arrives during a search waits for the next one.
- Checks that wait together share a search of their own, with one `--max-time` for all its work.
  Questions that wait with them are answered first, and anything that arrives after those have begun
  waits for the checks.
- Tries go in turns, the shortest first. A question's first is 1/65,536 of `--max-time`, or longer in
  a large story, and each later one four times as long. The last question left gets all the time that
  remains, and so does one that's asked alone. Setting a try up counts toward its time once that takes
  more than a few passes over the story.
- The tries begin when the shared search hits a limit, or at half time. Then it's only paused, and
  goes on after the tries of up to a sixteenth of `--max-time`, unless one of them needs its room.
- So a batch that needs more than half of `--max-time` waits for those tries, and isn't settled if
  they use up the rest. A question that needs more than a sixteenth alone can be told `time_limit`
  beside a slow one.
- If there isn't time for even one try each, they go in the order asked, and the rest are told
  `time_limit`, however cheap. In a story of 10,000 scenes, from a hundred to a thousand fit in the
  default time.
- In a check, hard parts of a story don't use up the time before easy parts are tried. Half of it goes
  to ever longer tries for all that's still open, and half to tries for its parts, the shortest first.
  Entries that depend on the same variables are tried together before any of them is tried alone.
- A check explores for at most half of the time that it has left, to leave time for the audit. So a
  story that needs over about a quarter of `--max-time` in one piece may be left with `time_limit`.
- A check's revision is the story's when its own search begins, which may be later than that of the
  questions that waited with it. Once those have begun, it no longer counts as waiting.
- A check can follow a reader for more than 10,000 choices, so it may settle what a question would be
  told `length_limit` about. A report's playthrough isn't always the shortest one.
- `unknown` never has `start` as a dead scene, or any entry for a scene that's listed as dead.
- If a check's search is lost, all that it might have found is `unknown`, with `internal_error`. If
  the server can't even list that, the check is refused as `busy`.
- An entry is `internal_error` too, and not `memory_limit`, if its question was settled but the
  process then ran out of memory, as it may with less than README.md asks for.
- Whatever the limits, these are never under a report's `unknown`: a choice with no condition; being
  stuck in an ending, or in a scene that has such a choice; and being trapped in a scene that leads
  to no loop of scenes, or that leads to an ending by such choices alone.
- A report's playthroughs total at most 10,000 choices. Going through `stuck` and then `trapped`, an
  entry leaves out its own if that wouldn't fit.
- If the server runs out of memory just compiling a batch, its questions are told `internal_error`.
- An answer's or a report's revision has every edit that was confirmed before it was requested.
- An edit that's waiting for a search to begin is still made if its connection breaks, but the
  requests behind it are dropped. At a shutdown it stops waiting, and what it waited for gets no reply.
- An edit doesn't restart open questions. Their answers are about the revision that their search
  began with, and are labeled stale.
- A question may be called unreachable once its own exploration is complete, while others go on.
- A scene that is both `reach` and `before` doesn't count, so the scene that reveals a secret may
  mention it. A question's `when` is tested after the effects of the choice that led there.
- An example isn't always the shortest one, and has at most 10,000 choices. `length_limit` means that
  there's no example that short, and that a reader can go further. To find that out, a search may go
  over the story a second time.
- States that only a settled question needed don't count toward `--max-states`.
- A search may run past `--max-time` only to finish a merge or an audit, or the few passes over the
  story that it takes to begin a try or write a report.
- Questions are compiled in order, for at least 0.1 s. Any that are left when the time is up are told
  `time_limit`, even if they're invalid.
- An edit is refused if it would leave a choice with a missing scene or variable, or a story that has
  scenes but no `start`. So send an empty scene in place of one that isn't written yet.
- Every saved edit makes a new revision, even one that changes nothing.
- An undo counts as an edit in all these rules, except that it can't be undone. So it's refused as
  `invalid_story` or `too_large` if the story that it would leave is, even by a revision's extra digit.
- By rule 6, an undo is refused as `conflict` if anything that its edit touched has since been
  replaced, removed or added again, even with the same contents, and even if its writer has read that.
  That holds even after another writer has undone their own change. Only the connection's own later
  edits don't count, once it has undone them.
- The exception is something that the edit removed, and that's missing now. An undo brings it back,
  even if another writer has added and removed that name meanwhile.
- An edit touches whatever it sends, even unchanged, but not a name that it removes and that wasn't
  there.
- An edit that's refused as `maybe_saved` can't be undone. If such an edit or undo was in fact saved,
  it stands in the way of an undo as another writer's would.
- A variable's name is ASCII letters, digits and underscores. It can't begin with a digit, or be
  `and`, `or` or `not`. One choice can't both set a variable and add to it.
- A story may have 10,000 scenes, 1,000 variables and 8,000,000 bytes of JSON, as `read` writes it.
  A scene may have 256 choices, a name or a tag 200 bytes, and a label or a condition 1,000 bytes.
- A connection may have 4,096 questions open, and the server 8,192 waiting for a search. A check
  counts as one question.
- A field that the protocol doesn't have is refused, and so is one that's given twice. The message
  says that a field was repeated, unless that's nested over 10,000 levels deep. A line that's over
  8 MiB, or that isn't a JSON object with exactly one integer `id`, also closes the connection.
- A line that's empty, or has only spaces, tabs and carriage returns, is skipped with no reply.
- An editor that sends more than 32 MiB without reading its replies may be disconnected.
- A client that closes only its sending side still gets its answers, and its last line needs no
  newline. Questions aren't saved, so ask again after a disconnection or a restart.
