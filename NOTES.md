# Notes

## Open questions about the spec
- **What happens to a workbook with notes when the tutor publishes a new edition?** Notes are bytes
  at offsets, and would be in the wrong place in another edition. So the workbook stays at its
  edition until the student sets it aside. If the server drops that edition, the parts that were
  never fetched can't be read any more, though the notes can.
- **Does releasing a unit override a pin?** Here it doesn't: the student unpins first. Making room
  then can't take away a lesson that was saved for a journey.
- **Should a full volume evict something by itself?** Here it doesn't, since on a slow connection
  only the student knows what's worth fetching twice. The call fails and says how much it needs.

## Rules that must always hold
1. What I read is the lesson's bytes or my own notes. A part that's missing is fetched or reported,
   and never comes back as zeros.
2. My notes stay as I wrote them. No fetch, release or new edition changes or removes them.
3. I never download bytes that I've already replaced.
4. A lesson that's marked ready offline has all of its bytes here.
5. One file never mixes two of the tutor's editions.
6. Two gaps share a request only when that's cheaper than two requests.
7. The course never takes more space than I gave it.
