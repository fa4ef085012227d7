# Notes

## Rules that must always hold
1. Replicas that hold the same edits show the same sequence, however those were ordered, split or
   repeated on the way.
2. My edit does just what it would do to a plain list, and a merge never loses, repeats or reorders
   an element that nobody deleted.
3. An edit that arrives early waits, unless its update is refused, and takes effect as soon as what
   it depends on has arrived.
4. Runs typed at one spot at the same time, forwards or backwards, come out one whole run after
   another. A backwards run counts as typed at one spot only while the element just before it stays
   the same. A deleted element counts as a neighbor, so merging one there can split the run, though
   its typist sees no change.
5. A cursor stays with its element, and keeps that element's place once it's deleted.
6. A view of a past version is exactly what a replica at that version showed.
7. The steps from one version to another, carried out in order on the first's view, give exactly the
   second's. Each removal finds the values that it names, no step touches an element that both
   versions show, and every replica that can view both gives the same steps.
8. Catching up sends only the edits that the other replica's version lacks.
9. An update that's refused changes nothing.
10. Taking in an update under a limit never leaves more edits waiting than the limit, or than were
    waiting before if that's more. No limit refuses the update that another replica makes to catch
    this one up from its present version, unless a reused identity makes its edits wait. Then the
    limit wins.
11. No update is taken in if one of its edits contradicts one that the replica holds, whether that
    has taken effect or is waiting. So long as no identity is reused and no edit is forged, none is
    refused for that, however the edits were ordered, split or repeated. Contradictions go by what
    an update says, and its bytes stay as they are: they don't name the element that an edit was
    typed on from. So two edits that were both typed on always match. Where just one was, and the
    replica can't tell where that one went, the update is refused.

## Other rules
- A version doesn't name waiting edits, so catching up sends those again.
- An edit whose dependency never comes waits for ever, and so do its author's later edits.
- A limit goes by what waits once the whole update is in, however many edits wait partway through.
- An update's edits are compared with the replica's, and not with each other.
- A negative limit panics even if the update is empty, or would be refused anyway.
- An edit of no elements doesn't change the version.
