# Notes

## Open questions about the spec
None.

## Rules that must always hold
1. An introduction comes right before its own song, and applause right after its own song, wherever that song goes.
2. The songs that we listed come out whole and in our order. Nothing of a dropped song comes along, and nothing is heard twice.
3. Every index in the new sheet points at the very frame of sound that it pointed at before, however long the concert is. The one exception is a sheet's first INDEX 00: any sound before it is part of that gap, so an introduction there can begin earlier, and its INDEX 00 moves with it.
4. The ranges fill each new file with no hole and no overlap, and never reach past the end of a recording whose size recut can see, or past the `--length` of any other.
5. Every song keeps its own title, and shows exactly the credits that it showed before: none lost, and none gained.
6. Our recordings and sheets are never changed, and we never get a new sheet without the list of ranges that goes with it. With `--audio`, the folder appears with its sheet, its list and all of its audio, or not at all.
7. Outside a fade, every sample that's written is the very one that ranges.csv names, bit for bit.
8. A fade never touches a song.
9. After a cut with `--replace` succeeds, the folder holds exactly what the same cut would have put in a new one.
10. A cut that's refused, or can't finish writing, leaves the earlier cut as it was.
11. `--replace` removes from the folder only these plain files: recut.cue, ranges.csv, the WAV files that this ranges.csv gives as targets, `.DS_Store`, `Thumbs.db` and `desktop.ini`.
12. A cut never deletes the running order, sheets or recordings that it's made from.
13. A FLAC file with more sound than its header counts isn't measured.

## Other rules
- A gap is never guessed at. If one that's next to a kept song isn't described as an introduction, applause, `split` or `neither`, the command stops and asks.
- Applause becomes the end of its song's track, so that a player can't part the two. Only an introduction gets an INDEX 00.
- Several sheets count as one concert, so applause at the start of one goes with the last song of the one before. The concert's first gap can't be applause or be split.
- Everything before a sheet's first INDEX 01 is that track's gap, whatever its INDEX 00 says. After that, only an INDEX 00 starts a gap, and the start of a file doesn't.
- Describing a gap that isn't there is an error, since it usually means that the number is off by one.
- The last song of a sheet ends where its audio does, by the file's header or its `--length`. If a WAV file holds more sound than its header says and has no `--length`, the header is believed.
- Recordings may differ in sample rate. Without `--audio` they aren't compared, so whoever copies the ranges into one file has to convert them.
- Part of a frame at the end of a recording (under 1/75 s) is left out.
- PREGAP and POSTGAP are silence that isn't in any file. They stay with their track, and aren't gaps to describe.
- INDEX 02 and up move with their song.
- The top of the new sheet is that of the first sheet, without CDTEXTFILE and REM DISCID, which identify the old order. Of a later sheet's top, only the credits are kept.
- A kind of credit leaves the new top exactly when some track of a later sheet, kept or not, shows nothing of that kind. Each track that had it from its own sheet's top then gets those lines.
- Otherwise the first sheet's lines stay on top. If a later sheet's differ, they move into each of its tracks that has none of that kind. Several lines of one kind are compared, and move, together. All that follows the keyword is compared as it's written, so `REM Composer X` differs from `REM COMPOSER X`.
- Moved lines follow the track's own, in the order that they had at the top.
- `draft` names a performer for just the songs that would have a PERFORMER line of their own in the new sheet.
- A sheet is refused if it has an unknown command, a track that isn't AUDIO or has two titles, tracks or indexes out of order, an index past the end of its audio, or a title or other tag between one track's end and the next TRACK line, just after a FILE.
- Each sheet needs its own file. The top of a sheet that's pasted below another is read as part of the track above, and is only noticed if both have a TITLE.
- An audio file can be used only once in a concert, even under two spellings or through a link. A file that isn't at hand is known only by its path, in which `./` and doubled slashes don't count, so it can get in twice by `..`, a link or an absolute path. A FILE line that repeats the one before it goes on with the same recording.
- A WAV or FLAC file that ends before its header says isn't measured, and needs a `--length`. Nor is a FLAC file with anything but an ID3v1 tag after its sound, even zeros, or one whose blocks repeat or go back.
- Measuring a FLAC file reads it through once, in memory that doesn't grow with its size. Damaged or missing blocks before the last are passed over, unless ruling them out takes more than reading the file again.
- Audio is only measured if it's inside its sheet's folder. An absolute path (such as `/a.wav` or `C:\a.wav`), a path with `..` in it, or a link that leads out, even to come back in, needs a `--length`. That's checked against the file if the path leads into the folder, however it's spelled.
- Input is UTF-8, or else is read as Windows-1252. A line ends with LF, CR LF, CR, or Unicode's line or paragraph separator. Output is UTF-8, with LF line endings, so a sheet is refused if the path to its folder isn't UTF-8.
- A Ctrl-Z is ignored if it's the last byte of a sheet or a running order. Anywhere else it's an ordinary character.
- A track's new file is named "NN Title.wav", with the title cut to 200 bytes, and `_` for each character that a file system may refuse.
- `--out .`, or a link, is refused even if the folder is empty, or is an earlier cut's and there's a `--replace`.
- With or without `--replace`, a cut is refused, and changes nothing, if its running order, a sheet or a recording really lies in the hidden folder of its own `--out`. That's `.partial-tree-of-NAME`. If NAME has more than 238 bytes, it's `.partial-tree-` and a hash, and every such folder beside `--out` counts.
- The limits of an audio CD, 99 tracks and about 80 minutes, aren't enforced.

### With `--audio`
- Each WAV file that recut.cue names is written beside it, and holds just its ranges' samples. PREGAP and POSTGAP add none. Memory doesn't grow with the audio's length.
- Each recording that a range uses has to be a WAV, RF64 or BW64 file that really lies in its sheet's folder, however its path is spelled. Its samples are integers of 8, 16, 24 or 32 bits or floats of 32, at a rate that's a multiple of 75. One that uses fewer bits than it stores, such as 24 in 32, qualifies by the stored size.
- A plain header's bits are those that are used. Rounded up to whole bytes, they're the stored size, so 20 is 20 in 24. It's refused if its block size disagrees.
- When a recording can't be measured, for whatever reason, the advice to add a `--length` also says that a recording has to be a WAV file in its sheet's folder to be copied.
- The recordings in one new file have to agree in rate, channels, bits, and integer or float. That's both the bits that are stored and those that are used. Their kinds of header and their channel masks may differ.
- A new file has the format and any channel mask of the recording that's heard first in it, and no other chunk, not even `fact`. It's RF64 only if its size doesn't fit an ordinary header.
- A recording whose size or modification time changes while it's being copied stops the cut.
- There's a warning wherever a track runs on from a recording with no `--length` into the next of the same sheet, and part of a frame is left out. A recording that's shorter than a frame gets one of its own. Warnings are printed once the folder is saved.
- A splice is the new order's start, its end, and any place between two tracks that didn't follow one another in the concert with no frame left out between. Leaving out part of a frame, or sound past a `--length`, doesn't make one.
- `--fade` fades out the end of applause that ends at a splice, and fades in the start of an introduction that begins at one. If either is shorter than the fade, the fade takes just its length.
- In a fade-in of n samples, sample k, counted from 0, is multiplied by k/n, even across a change of recording. A fade-out is the mirror image. Integers round toward silence, to the bits that are used, and floats to the nearest.
- `--fade` without `--audio` is a wrong command line, even if it's zero.

### With `--replace`
- `--out` may also name an earlier cut's folder, which is one with both recut.cue and ranges.csv directly inside it, as plain files and not links. The new cut takes its place. Any other folder that holds something is refused.
- If the folder holds anything that rule 11 doesn't list, even a link or an empty folder, the cut is refused before it writes. The message names one such thing, and says to move it.
- Names have to match exactly. A target needn't be there, and counts as a WAV file if its name ends with `.wav`, in any case of letters. A ranges.csv that isn't valid CSV, or has no `target` column, gives no targets.
- It's also refused if the running order, one of the cut's sheets, or a recording that they name, really lies in that folder or below it, however its path is spelled. That's so even if it's one of the earlier cut's files, or no range uses it.
- An earlier cut that's shared with another group is refused, with the advice to delete it or use another `--out`. That's a folder whose group isn't the one that a new folder would get there, and has other permissions than everyone else.
- Without `--replace`, the refusal suggests it just for an earlier cut's folder.
- If all is written, and the disk then fails to confirm the swap of the two folders, the cut exits with 1 and says that it may or may not have been done. The folder holds one whole cut. If that's the new one, the earlier one is whole inside `.partial-tree-of-NAME`, until the next cut to that name.
