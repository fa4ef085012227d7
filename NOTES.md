# Notes

## Open questions about the spec
- **Should a backwards run stay whole even when its neighbor changes?** The spec asks for Fugue and
  for whole runs, and here the two disagree (README.md has an example). This keeps to Fugue. The
  alternative is to hang a new element by whichever shown neighbor its replica typed last. That
  needs no new format, but it isn't Fugue's rule, and new elements would no longer always go before
  the deleted ones at their position.
- **What does an edit depend on?** The spec doesn't say. Here it's the earlier edits of the same
  replica, and the element that it's attached to or deletes. It doesn't wait for everything else
  that its author had seen.
- **How is a past version named?** By a `Version` that some replica reported, or by how many edits
  this replica had applied at the time.
- **Should a reused identity always be noticed?** The spec leaves unique identities to the user, so
  it isn't (README.md says when). Noticing it would take a hash of each replica's edits in every
  version and update, and so a new format.

## Rules that must always hold
1. Replicas that hold the same edits show the same sequence, however those were ordered, split or
   repeated on the way.
2. My edit does just what it would do to a plain list, and a merge never loses, repeats or reorders
   an element that nobody deleted.
3. An edit that arrives early waits, and takes effect as soon as what it depends on has arrived.
4. Runs typed at one spot at the same time, forwards or backwards, come out one whole run after
   another. The one exception is the first open question above.
5. A cursor stays with its element, and keeps that element's place once it's deleted.
6. A view of a past version is exactly what a replica at that version showed.
7. Catching up sends only the edits that the other replica's version lacks, and an update that's
   refused changes nothing.

## Other rules
- Catching up passes on only the edits that have taken effect. A save has the waiting ones too.
- A version doesn't name waiting edits, so catching up sends those again.
- An edit whose dependency never comes waits for ever, and so do its author's later edits.
- An edit of no elements doesn't change the version.
- What's inserted where elements were deleted goes before them, and so before their cursors.
