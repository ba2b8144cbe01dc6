# recut

recut turns the recording of a live concert into an album. You give it the concert's CUE sheets, which are the text files that mark where each track begins, and a running order that says which songs to keep. It drops and reorders the songs, and keeps each spoken introduction with the song after it, applause with the song before, and titles and credits with their tracks. It writes a new sheet, a list of the audio ranges to copy and, if you ask, the new audio. It never changes your recordings.

## Make your first cut

Run these commands from the top of this repository. The first two build recut and put it on your PATH. The third makes up a 9 MB recording for the example's sheet, with scales for songs, a hum for introductions and noise for applause.

    stet build -o tmp/recut
    export PATH="$PWD/tmp:$PATH"
    python3 example/make_recording.py

**1. Print a running order to start from.** It lists every song, and every gap between the songs.

    recut draft example/winter.cue

**2. Save it to a file, and edit it.** Move and delete the `play` lines, and say what each gap is. We've done that for you in example/order.txt, which opens with track 3 and drops track 2:

    play 3
    play 1

    gap 1 introduction
    gap 2 applause
    gap 3 split 00:14:00

`gap 3` is the gap *before* track 3. This one has 14 seconds of applause, and then an introduction. Times are always MM:SS:FF, which is minutes, seconds and frames, with 75 frames to the second.

**3. Cut.**

    recut cut example/winter.cue --order example/order.txt --out tmp/album --audio

The new folder tmp/album has the audio in recut.wav, the list of ranges in ranges.csv, and this sheet in recut.cue:

    REM DATE 2026
    PERFORMER "The Fermatas"
    TITLE "Winter Concert"
    FILE "recut.wav" WAVE
      TRACK 01 AUDIO
        TITLE "The Parting Glass"
        PERFORMER "Zoë Park"
        INDEX 00 00:00:00
        INDEX 01 00:30:31
      TRACK 02 AUDIO
        TITLE "Shenandoah"
        PERFORMER "Ann Okafor"
        INDEX 00 04:20:01
        INDEX 01 05:01:21

**4. Listen, and cut again.** Open recut.cue or recut.wav in a player. To try something else in the same folder, add `--replace`. This cut also fades the introductions in and the applause out, over two seconds:

    recut cut example/winter.cue --order example/order.txt --out tmp/album --audio --fade 00:02:00 --replace

recut exits with 1 if there's a problem with a file, and with 2 if the command line is wrong.

## The details

### The running order

The numbers are those of the original sheet, and a `#` starts a comment. If the concert has several sheets, name them all, in the order they were recorded. Track 3 of the second one is then `2.3`.

Every gap next to a song that you keep needs one of these descriptions. If one is missing, recut stops and asks for it.

| The gap is | and it goes |
|-|-|
| `introduction`, or `intro` | with the song after it |
| `applause` | with the song before it |
| `split MM:SS:FF` | both ways: that much applause, and then an introduction |
| `neither` | nowhere |

### The new folder

The new audio is one file, unless you add `--layout file-per-track`. The sheets that you start from may have either layout.

Without `--replace`, the `--out` folder has to be new or empty. It always has to be named by its own name, and not by `.` or a link. It appears whole or not at all. If you interrupt a cut, its unfinished files stay beside the folder, in the hidden `.partial-tree-of-NAME`, until you cut to that name again or delete them.

Without `--audio`, the folder gets just recut.cue and ranges.csv, which are the same with `--audio` and `--fade` as without. This is the example's ranges.csv:

    track,source,start,end,target,at,start_time,end_time,at_time
    1,example/winter.wav,36749,56250,recut.wav,0,08:09:74,12:30:00,00:00:00
    2,example/winter.wav,0,19500,recut.wav,19501,00:00:00,04:20:00,04:20:01

To do the copying yourself, take each row in turn. Copy the frames of `source` from `start` up to, but not including, `end`, and add them to `target`, where they land at frame `at`. A frame is 588 samples at 44.1 kHz, and 640 at 48 kHz. A `source` is named from the folder in which you ran recut, and a `target` goes beside recut.cue.

### Credits

There are seven kinds of credit: PERFORMER, SONGWRITER, COMPOSER, ARRANGER, REM SOLOIST, REM COMPOSER and REM ARRANGER, in any case of letters. Other REM lines are comments. For each kind, a song shows its own lines, or else those at the top of its sheet, or else nothing. It shows the same in the new sheet, so where the sheets disagree, lines move from the top into the tracks.

### Copying the audio with `--audio`

`--audio` writes each WAV file that recut.cue names, in either layout. Memory doesn't grow with the audio's length.

- Each recording that a range uses has to be a WAV file (RF64 and BW64 too) that really lies in its sheet's folder. FLAC isn't copied. A WAV file that's rescued by `--length` is.
- It needs 8, 16, 24 or 32-bit integer samples or 32-bit float ones, at a rate that's a multiple of 75, as 44.1, 48 and 96 kHz are. Fewer bits that are stored in one of those sizes will do, such as 20 in 24.
- Nothing is converted, so the recordings that go into one new file have to agree in rate, channels, bits, and integer or float. Separate new files may differ.
- A new file has the format and channel mask of the recording that's heard first in it, and no other metadata. PREGAP and POSTGAP add no samples. Past 4 GiB it's RF64, which some players can't read.
- Part of a frame at the end of a recording is left out. If a track runs on from there into the next recording of its sheet, it may click, so recut warns you where to listen, unless that recording has a `--length`.

### Fading with `--fade`

`--fade MM:SS:FF` needs `--audio`, and is zero unless you give it. It works at splices, which are the start and end of the new order, and anywhere between two tracks, unless they followed one another in the concert with nothing left out.

Applause that ends at a splice fades out in a straight line over that long, and an introduction that begins at one fades in. A shorter one fades over its whole length. A song is never faded, so a side of a splice that has no applause or introduction is a plain cut.

### Cutting again with `--replace`

With `--replace`, `--out` may also name the folder of an earlier cut, which is one with both recut.cue and ranges.csv directly inside it, as plain files. The new cut takes that folder's place, with no question asked.

- The folder may hold only these plain files, which all go: recut.cue, ranges.csv, the WAV files that this ranges.csv gives as targets, and the `.DS_Store`, `Thumbs.db` and `desktop.ini` that file browsers leave.
- Anything else, even a link or an empty folder, stops the cut before it writes, and recut asks you to move it. It only looks once, so **what's put there during a cut isn't noticed**, and goes with the rest.
- Any other folder that holds something is still refused. So is one that holds the running order, a sheet that you're cutting, or a recording that one of those sheets names.
- An earlier cut that you've shared with another group is refused too, as the new folder wouldn't be shared. Delete it, or use another `--out`.
- The earlier cut stays until the new one is all written, so the disk needs room for both. A cut that's refused, or can't finish writing, leaves it as it was.
- If the disk fails just as the two folders are swapped, recut exits with 1 and says that it may or may not have been done. The folder then holds one whole cut. If that's the new one, the earlier one is whole inside `.partial-tree-of-NAME` until you cut to that name again. To cut from it there, use another `--out`: with or without `--replace`, a cut is refused if its running order, a sheet or a recording is in the hidden folder of its own.
- Some disks, such as exFAT cards and network shares, can't swap in one step. If recut is stopped in between, the folder is missing. The next cut to that name puts the earlier cut back and stops, so run it once more.

### Giving a recording's length with `--length`

A sheet doesn't say how long its audio is, so recut reads that from the WAV or FLAC files in the sheet's folder. If it can't, it asks for a `--length`. You need one for any other kind of file, for one that isn't at hand, and for one that was cut short. You also need one for a FLAC file that has more sound than its header counts, such as two that were joined. This works even if you haven't made the example's recording:

    recut draft example/winter.cue --length example/winter.wav=12:30:00

Both commands refuse a `--length` that's longer than a file in the sheet's folder can hold, and say how much that is.

- An uncompressed WAV file can hold the whole frames from the start of its sound to the end of the file, whatever its header says. So a `--length` rescues a recording whose header was never finished.
- A FLAC file that can be measured holds its measured length.
- For any other file, or one that can't be read or is outside the folder, the `--length` is trusted. One that's too long gives a range past the end.

## Limits that you could meet

recut gives no warning of these, so read the draft's songs and lengths before you cut, and the new sheet afterward.

| Limit | What to do |
|-|-|
| A WAV header that says too little, as after a crash, is believed. The last song is cut short. | Give the true `--length`. |
| Sound before INDEX 01 in a track's own file goes with the song before, if there's no INDEX 00 and it isn't the sheet's first track. | Add `INDEX 00 00:00:00` to that track, and describe the gap. |
| A FLAC file that was cut short takes any `--length`. Sound isn't decoded, so damage in the middle of a recording isn't noticed. | Check the file in a player, and give the length that really plays. |
| A sheet that was cut short can pass for a whole one. Its lost tracks become part of the last song. | Check that the draft has every song, and the sheet's last line is whole. |
| A credit that's spelled differently, such as `REM SOLOIST: Ann`, is a comment. At the top of the first sheet it stays above every song, and at the top of a later one it's dropped. | Spell it as under [Credits](#credits), with no colon. |
| A one-song sheet that has its TITLE only at the top loses it, unless it's the first sheet. | Put the TITLE below the TRACK line. |
| Recordings with different speaker layouts are joined, and all play with the first one's. | Use `--layout file-per-track`, or convert them first. |
| The `--out` folder is made afresh, so its group and permissions, and those of its files, can change. | Set them again after the cut. |

recut stops at these, but its message may not tell you what to do.

| Limit | What to do |
|-|-|
| Another user's folder is refused, even if it's empty or you may write to it. | Cut to a folder of your own. |
| `--replace` is refused from inside the folder, with "access is denied". | Leave the folder, and cut again. |
| A FLAC file with an ID3v2 tag in front is said not to be a FLAC file. Any `--length` for it is trusted. | Remove the tag, or give the exact `--length`. |

## What's proved, and what's only tested

What's proved holds for any concert and any running order. The proofs begin once the sheets, the audio's lengths and the running order have been read. They cover the plan of the new tracks, ranges and fades, and the decision to save it. Reading those files, turning the plan into text and WAV files, and what then happens on the disk are only tested.

### Proved

**The songs are the ones that you asked for.**
- They come out in your order. Each has its whole self, its introduction and its applause, and nothing else. No other song comes along.
- No song is played twice, no two recordings have the same path, and no frame of a recording is copied twice.
- A gap next to a kept song is never guessed at. If all of those gaps are described, there's always a plan, though writing its audio or saving it can still be refused.

**No position drifts.**
- Converting between frames and minutes, seconds and frames is exact.
- Follow the ranges back from any INDEX 01 or later, and you reach the very frame of the very file that the old sheet named. A track has an INDEX 00 just if it has an introduction, at that introduction's first frame.
- The ranges fill each new file with no hole or overlap, and stay within the lengths that were read. No two new files have the same name.

**Titles and credits follow their tracks.**
- Each track keeps its own title, credits and other lines. For each kind of credit, it shows in the new sheet just what it showed in its own.
- A credit leaves the top only if a song of a later sheet shows none of that kind.

**The plan for the audio leaves the songs alone.**
- A fade is planned just where an introduction or applause meets a splice, for the length asked for or else for all of it. No frame of any song is in one.
- Applying a track's fades changes no bit of the sound between them.
- The multiplication that fades an integer sample is exact, rounds toward silence and never makes it louder.
- The recordings in one new file agree in rate, channels, bits, and integer or float, going by the headers that were read.

**recut looks before it saves.**
- The sheet, the list and any audio are made from one and the same plan, of the sheets and the running order that you named.
- recut changes the disk only by asking Stet's library to save the `--out` folder.
- That also deletes any `.partial-tree-of-NAME` that an earlier cut left. So recut first looks for this cut's running order, sheets and recordings in each such folder that it found, and only goes on if none was there.
- recut asks to replace a folder that holds something only if you gave `--replace`, it took the folder for an earlier cut's, and it found none of those files in there. It has also taken each thing that it found in the folder for one that may be removed.

One more rule is checked on every run: the songs and gaps that were read follow one another with no hole or overlap, and end where the audio does.

### Only tested

**Reading** is tested to accept good input, and to:
- Understand the sheets, the running order and the audio headers. That includes which song `play 2.3` names, which kind of credit a line is, and which file and length a FILE line stands for.
- Notice that two paths lead to one recording. A file that isn't at hand is known only by its path.
- Refuse a `--length` that's longer than its file can hold.
- Notice that a WAV or FLAC file was cut short, or that a FLAC file has more than its header counts. That's tried on generated files and the three examples in FLAC's standard, and not on whole recordings from a real encoder.

**Writing** is compared with slow models, on concerts of several sheets and files, and is run on real WAV files.
- A frame-by-frame model checks the text of the sheet and the list, that each is in its own file, and the new files' names.
- A sample-by-sample model checks the new headers, the copied samples and the warnings of clicks, for every kind of sample. It also checks the rest of fading: which samples each fade falls on, how quiet each should be, reading and storing their values, and all fading of floats.
- Other tests cover which recordings can be copied, and making a file's name from any title. One cuts more than 4 GiB in little memory.

**Saving** is tested on a simulated disk that fails, and on a real one. The tests cover:
- Telling whether a folder is an earlier cut's, what it holds, and which of its files may be removed.
- Finding the hidden folder, and telling whether the running order, a sheet or a recording lies in it or in `--out`. A path that recut isn't allowed to follow counts as outside.
- That the library replaces a folder that holds something only when it's asked to, and that the files appear together or not at all, even after a crash or a power cut.
- That a replaced folder holds just what a new one would, and that a cut that's refused, or can't finish writing, leaves the earlier one as it was.

To check all of this yourself, run `stet prove --thorough` and then `stet test --thorough --scripts`.
