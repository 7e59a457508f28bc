# Notes

## Open questions
- **Who may edit?** SPEC.md has no accounts, so the server has none. Anyone who can connect can read
  and edit the story.
- **Should an edit restart the questions that are open?** It doesn't, because steady editing would
  then keep every answer from arriving. A search finishes on the revision that it began with, and
  its answers are labeled stale.

## Rules that must always hold
1. If I'm shown an example, its choices really play from the start to the moment that I asked about.
2. If I'm told that a moment is unreachable, no reader can get there, whatever they choose.
3. If the search hits a limit before my question is settled, I'm told "unknown", and never given a
   guess.
4. Every answer names the revision that it's about, and is labeled stale if the story has been
   edited since.
5. While I stay connected, each of my questions gets exactly one answer, and nobody else gets it.
6. An edit that was confirmed is never lost, in a crash or to a writer who hadn't seen it.
