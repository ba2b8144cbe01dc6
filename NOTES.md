# Notes

## Open questions about the spec
- **What is a gap that nobody has described?** We don't guess. If it's next to a song that's kept, the command stops and asks.
- **Can a gap be both applause and an introduction, or neither?** In a real concert it can, so the singers can also `split` a gap, or call it `neither`, which leaves it out.
- **Is applause still a gap in the new sheet?** No. It becomes the end of its song's track, so that a player can't part the two. Only an introduction gets an INDEX 00.
- **How long is the last song in a file?** A CUE sheet doesn't say. We read the length from the audio file's header, or the user gives it.

## Rules that must always hold
1. An introduction comes right before its own song, and applause right after its own song, wherever that song goes.
2. The songs that we listed come out whole and in our order. Nothing of a dropped song comes along, and nothing is heard twice.
3. Every index in the new sheet points at the very frame of sound that it pointed at before, however long the concert is.
4. The ranges fill each new file with no hole and no overlap, and never reach outside a recording.
5. Every song keeps its own title and soloist credits.
6. Our recordings and sheets are never changed, and we never get a new sheet without the list of ranges that goes with it.
