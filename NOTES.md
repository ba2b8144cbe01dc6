# Notes

## Rules that must always hold
1. An introduction comes right before its own song, and applause right after its own song, wherever that song goes.
2. The songs that we listed come out whole and in our order. Nothing of a dropped song comes along, and nothing is heard twice.
3. Every index in the new sheet points at the very frame of sound that it pointed at before, however long the concert is. The one exception is a sheet's first INDEX 00: any sound before it is part of that gap, so an introduction there can begin earlier, and its INDEX 00 moves with it.
4. The ranges fill each new file with no hole and no overlap, and never reach past the end of a recording whose size recut can see, or past the `--length` of any other.
5. Every song keeps its own title, and shows exactly the credits that it showed before: none lost, and none gained.
6. Our recordings and sheets are never changed, and a cut never deletes the running order, sheets or recordings that it's made from.
7. The folder appears with its sheet, its list of ranges and, with `--audio`, all of its audio, or not at all. A cut that's refused, or can't finish writing, leaves any earlier cut as it was.
8. A fade never touches a song. Outside a fade, every sample that's written is the very one that ranges.csv names, bit for bit.
9. `--replace` removes from the folder only these plain files: recut.cue, ranges.csv, the WAV files that this ranges.csv gives as targets, `.DS_Store`, `Thumbs.db` and `desktop.ini`. After it succeeds, the folder holds exactly what the same cut would have put in a new one.
10. A FLAC file with more sound than its header counts isn't measured.

## Other rules
These are the ones that neither SPEC.md nor README.md gives.

### Songs and gaps
- Applause becomes the end of its song's track, so that a player can't part the two.
- Several sheets count as one concert, so applause at the start of one goes with the last song of the one before. The concert's first gap can't be applause or be split.
- Everything before a sheet's first INDEX 01 is that track's gap, whatever its INDEX 00 says. After that, only an INDEX 00 starts a gap.
- Describing a gap that isn't there is an error, since it usually means that the number is off by one.
- The last song of a sheet ends with the last whole frame of its audio, by the file's header or its `--length`.
- PREGAP and POSTGAP are silence that isn't in any file. They stay with their track, and aren't gaps to describe.
- The limits of an audio CD, 99 tracks and about 80 minutes, aren't enforced.

### Titles and credits
- The top of the new sheet is that of the first sheet, without CDTEXTFILE and REM DISCID, which identify the old order. Of a later sheet's top, only the credits are kept.
- A kind of credit leaves the new top exactly when some track of a later sheet, kept or not, shows nothing of that kind. Each track that had it from its own sheet's top then gets those lines.
- Otherwise the first sheet's lines stay on top. If a later sheet's differ, they move into each of its tracks that has none of that kind. Several lines of one kind are compared, and move, together. All that follows the keyword is compared as it's written, so `REM Composer X` differs from `REM COMPOSER X`.
- Moved lines follow the track's own, in the order that they had at the top.
- `draft` names a performer for just the songs that would have a PERFORMER line of their own in the new sheet.
- A track's new file is named "NN Title.wav", with the title cut to 200 bytes, and `_` for each character that a file system may refuse.

### Reading text
- A sheet is refused if it has an unknown command, a track that isn't AUDIO or has two titles, tracks or indexes out of order, an index past the end of its audio, or a title or other tag between one track's end and the next TRACK line, just after a FILE.
- Each sheet needs its own file. The top of a sheet that's pasted below another is read as part of the track above, and is only noticed if both have a TITLE.
- Input is UTF-8, or else is read as Windows-1252. A line ends with LF, CR LF, CR, or Unicode's line or paragraph separator. Output is UTF-8, with LF line endings, so a sheet is refused if the path to its folder isn't UTF-8.
- A Ctrl-Z is ignored if it's the last byte of a sheet or a running order. Anywhere else it's an ordinary character.

### Recordings
- An audio file can be used only once in a concert, even under two spellings or through a link. In the path of a file that isn't at hand, `./` and doubled slashes don't count, but it can get in twice by `..`, a link or an absolute path. A FILE line that repeats the one before it goes on with the same recording.
- An absolute path (such as `/a.wav` or `C:\a.wav`), a path with `..` in it, or a link that leads out of the sheet's folder, even to come back in, needs a `--length`. If the path ends in the folder, however it's spelled, that length is checked against the file, and `--audio` copies it.
- A FLAC file isn't measured if it has anything but an ID3v1 tag after its sound, even zeros, or if its blocks repeat or go back.
- Measuring a FLAC file reads it through once, in memory that doesn't grow with its size. Damaged or missing blocks before the last are passed over, unless ruling them out takes more than reading the file again.
- Without `--audio`, sample rates aren't compared, so whoever copies the ranges into one file has to convert them.

### With `--audio`
- A plain header's bits are those that are used. Rounded up to whole bytes, they're the stored size. It's refused if its block size disagrees.
- The recordings in one new file have to agree in both the bits that are stored and those that are used. Their kinds of header may differ.
- When a recording can't be measured, for whatever reason, the advice to add a `--length` also says that a recording has to be a WAV file in its sheet's folder to be copied.
- A new file has no `fact` chunk, and is RF64 only if its size doesn't fit an ordinary header.
- A recording whose size or modification time changes while it's being copied stops the cut.
- A recording that's shorter than a frame gets a warning of a click of its own. Warnings are printed once the folder is saved.
- Leaving out part of a frame, or sound past a `--length`, doesn't make a splice.
- In a fade-in of n samples, sample k, counted from 0, is multiplied by k/n, even across a change of recording. A fade-out is the mirror image. Integers round toward silence, to the bits that are used, and floats to the nearest.
- `--fade` without `--audio` is a wrong command line, even if it's zero.

### The `--out` folder
- Without `--replace`, the refusal suggests it just for an earlier cut's folder.
- The names that `--replace` may remove have to match exactly. A target needn't be there, and counts as a WAV file if its name ends with `.wav`, in any case of letters. A ranges.csv that isn't valid CSV, or has no `target` column, gives no targets. If the folder holds other things, the message names one of them.
- The running order, a sheet or a recording is in a folder if it really lies there or below, however its path is spelled. That stops the cut even if it's one of the earlier cut's files, or no range uses it.
- A folder is shared with another group if its group isn't the one that a new folder would get there, and has other permissions than everyone else.
- If the NAME of `--out` has more than 238 bytes, its hidden folder is `.partial-tree-` and a hash, and every such folder beside `--out` counts as its own.
