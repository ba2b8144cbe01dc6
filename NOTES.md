# Notes

## Open questions about the spec
- **What is a gap that nobody has described?** We don't guess. If it's next to a song that's kept, the command stops and asks.
- **Can a gap be both applause and an introduction, or neither?** In a real concert it can, so the singers can also `split` a gap, or call it `neither`, which leaves it out.
- **Is applause still a gap in the new sheet?** No. It becomes the end of its song's track, so that a player can't part the two. Only an introduction gets an INDEX 00.
- **How long is the last song in a file?** A CUE sheet doesn't say. We read the length from the audio file's header, or the user gives it.
- **If a later sheet credits nobody where the first one does, who gets the credit?** The first sheet's top covers the whole new sheet, so those songs are then credited as the first sheet's are. That suits a second half by the same group. A guest group's sheet has to name its own PERFORMER, and a COMPOSER at the top of the first sheet is shown for later sheets' songs too. The alternative is to move such a credit from the top into the first sheet's own tracks.
- **Is a `REM SOLOIST` or `REM COMPOSER` at the top of a sheet a credit?** We take it for a comment. Inside a track it follows that track, but at the top of a later sheet it's left out, and the first sheet's stays. The alternative is to name the REM lines that should move as a PERFORMER does.
- **What is the sound before a sheet's first INDEX 00?** We count it as part of that gap, so an introduction there begins with the recording, and its INDEX 00 moves. That's an exception to rule 3. The alternative is to leave that sound out, or in a later sheet to give it to the song before.
- **Should a `--length` be checked against the file?** It's trusted, so one that's too long gives a range that reaches past the end. Checking it would stop it from overruling a header that's wrong.
- **What if a WAV file holds more sound than its header says,** as when a recorder loses power? We believe the header, as a player does, so the last song ends there. The alternative is to ask for a `--length`, which files that are merely padded would then need too.
- **May recordings differ in sample rate?** We don't compare them, so whoever copies the ranges into one file has to convert them. The alternative is to refuse.

## Rules that must always hold
1. An introduction comes right before its own song, and applause right after its own song, wherever that song goes.
2. The songs that we listed come out whole and in our order. Nothing of a dropped song comes along, and nothing is heard twice.
3. Every index in the new sheet points at the very frame of sound that it pointed at before, however long the concert is.
4. The ranges fill each new file with no hole and no overlap, and never reach outside a recording.
5. Every song keeps its own title and soloist credits.
6. Our recordings and sheets are never changed, and we never get a new sheet without the list of ranges that goes with it.

## Other rules
- Several sheets count as one concert, so applause at the start of one goes with the last song of the one before. The concert's first gap can't be applause or be split.
- Everything before a sheet's first INDEX 01 is that track's gap, whatever its INDEX 00 says. After that, only an INDEX 00 starts a gap, and the start of a file doesn't.
- Describing a gap that isn't there is an error, since it usually means that the number is off by one.
- Part of a frame at the end of a recording (under 1/75 s) is left out.
- PREGAP and POSTGAP are silence that isn't in any file. They stay with their track, and aren't gaps to describe.
- INDEX 02 and up move with their song.
- The top of the new sheet is that of the first sheet, without CDTEXTFILE and REM DISCID, which identify the old order. If a later sheet has a different PERFORMER, SONGWRITER, COMPOSER or ARRANGER, that moves into each of its tracks that has none. Several lines with one of those keywords are compared, and move, together. The rest of its top is left out.
- A sheet is refused if it has an unknown command, a track that isn't AUDIO or has two titles, tracks or indexes out of order, an index past the end of its audio, or a title or other tag between one track's end and the next TRACK line, just after a FILE.
- An audio file can be used only once in a concert, even under two spellings or through a link. A file that isn't at hand is known only by its path, in which `./` and doubled slashes don't count. A FILE line that repeats the one before it goes on with the same recording.
- A WAV or FLAC file that ends before its header says isn't measured, and needs a `--length`. Nor is a FLAC file with anything but an ID3v1 tag after its sound.
- Audio is only measured if it's inside its sheet's folder. An absolute path (such as `/a.wav` or `C:\a.wav`), a path with `..` in it, or a link that leads out, needs a `--length`.
- Input is UTF-8, or else is read as Windows-1252. A line ends with LF, CR LF, CR, or Unicode's line or paragraph separator. Output is UTF-8, with LF line endings, so a sheet is refused if the path to its folder isn't UTF-8.
- A track's new file is named "NN Title.wav", with the title cut to 200 bytes, and `_` for each character that a file system may refuse.
- The limits of an audio CD, 99 tracks and about 80 minutes, aren't enforced.
