# Reviews

## 2027-01-09, of commit 299506a

Two bugs, both in rare cases. No wrong index, range, credit or sample turned up.

### What was tried
All of it was on the built program and a real disk.
- 3,000 random concerts, against a model that was written for this review: up to three sheets of three files, both layouts, each kind of gap and sample, fades, credits, encodings and line endings. Each cut replaced the last, and was read back with `draft`.
- 4,000 damaged sheets and WAV headers, with no panic. Odd titles, audio names and `--out` paths, links, pipes, and huge times.
- `--replace` with a kill or a disk error at each of some 180 system calls, on a disk that can't swap folders (made so by strace), with four cuts at once, and with the folder or a recording changed during the cut. The folder always held one whole cut, or came back as README.md says.
- 4.7 GB of mostly silent RF64 with fades, in 6 s and 13 MB, and 50,000 tracks in 0.2 s.

Not tried: FLAC files, whose code was only read, power cuts, and permissions as an ordinary user.

### Bug 1: a cut can delete the sheet and the recordings that it's made from
After a failed swap, README.md says that the earlier cut is inside `.partial-tree-of-NAME`. Cutting from it there, to the same name, destroys it. With any a.wav beside these:

    printf 'FILE "a.wav" WAVE\nTRACK 01 AUDIO\nINDEX 01 00:00:00\n' > a.cue
    echo 'play 1' > o.txt
    recut cut a.cue --order o.txt --out album --audio
    # The seventh fsync is the one that confirms the swap.
    strace -f -o /dev/null -e inject=fsync:error=EIO:when=7 \
      recut cut a.cue --order o.txt --out album --audio --replace
    recut cut .partial-tree-of-album/.partial-tree-[0-9]*/recut.cue --order o.txt --out album --replace

**Right answer:** the last cut leaves its own sheet and recording alone, or is refused, as it is when they lie in `album`. Rule 6 in NOTES.md says that our recordings and sheets are never changed. README.md does say that the hidden folder lasts only until the next cut, but rule 6 makes no exception for it.

**What it did:** it exited with 0 and printed nothing. The sheet and recut.wav that it was cut from were gone, and ranges.csv said to copy from that deleted file. With `--audio` it deletes them too, and then exits with 1: "can't copy from …: no such file or folder".

### Bug 2: `--audio` refuses a 20-bit WAV file that has a plain header
This is stereo at 44.1 kHz, with 20 bits used of the 24 that are stored. It's how a WAV file without an extensible header says so, and Python's `wave` reads it as 3 bytes a value. With a.cue and o.txt as above:

    python3 -c "import struct; d=bytes(6*44100); open('a.wav','wb').write(b'RIFF'+struct.pack('<I4s4sIHHIIHH4sI',36+len(d),b'WAVE',b'fmt ',16,1,2,44100,264600,6,20,b'data',len(d))+d)"
    recut cut a.cue --order o.txt --out twenty --audio

**Right answer:** it's copied. TICKET.md and NOTES.md say that a WAV that uses fewer bits than it stores qualifies by the stored size. The same format with an extensible header is copied, and `draft` measures this one rightly.

**What it did:** it exited with 1: "can't copy from a.wav: its samples are 20-bit integer, and have to be 8, 16, 24 or 32-bit integer, or 32-bit float". 12 bits in 16 is refused in the same way, and 24 in 32 as "its header is damaged". The ticket also says that this rule stays as it works today, so the owner may prefer to narrow it to extensible headers.

### For the owner to decide
README.md or NOTES.md allows each of these. Each was seen, and could hurt. The first eight exit with 0 and give no warning.
1. **`--replace` deletes our own files in the folder.** `--order album/o.txt --out album --replace` deleted the running order in use, and a recording, album/encore.wav, that the sheet didn't name. NOTES.md already asks about this.
2. **`--replace` removes a link that the cut goes through.** With album/src a link to the concert's folder, `cut album/src/a.cue --out album --replace` wrote a ranges.csv that names album/src/a.wav, which no longer leads anywhere. The recording itself was safe.
3. **A WAV header that says too little shortens the last song.** Of 10 s of sound under a header that said 3 s, as a recorder may leave after a crash, 7 s were left out.
4. **A `--length` that's too long can still get through.** For a link that leads out of the sheet's folder, `10:00:00` gave a range up to frame 45000 of a file that has 225. And with `--audio`, a `--length` that reaches into the tags after a finished WAV file's sound is accepted, so that they count as sound.
5. **Sound before INDEX 01 in a track's own file goes with the song before,** if there's no INDEX 00 and it isn't the sheet's first track. `draft` shows no gap there, so an introduction stays with the wrong song.
6. **One Windows-1252 byte in a UTF-8 sheet garbles every accent in it.** `TITLE "Zoë"` came out as `TITLE "ZoÃ«"`.
7. **A credit at the top of a pasted-in sheet goes to the song above,** if that sheet has no TITLE and its track numbers run on. Our song became the guests', and theirs became ours.
8. **Without `--audio`, recordings at 44.1 and 48 kHz are listed for one new file.**
9. **The messages after a disk error give little help.** A plain write error also says "it may or may not have been done", though nothing was swapped. After a failed swap, the message doesn't say where the earlier cut is, and `ls .partial-tree-of-album` shows nothing, as it's in a second hidden folder. The cut that puts a missing folder back says only "it already exists", even with `--replace`.

## 2027-01-09, a second look, of commit fca9f7b

Two more bugs, both in rare cases. The code hasn't changed since the review above, so its findings are still open, and the numbers here run on from them.

### What was tried
All of it was on the built program and a real disk.
- Up to 1,500 random FLAC files, with blocks of fixed and varying size, seven rates, up to six channels and ID3v1 tags. Each was tried whole, with a `--length` one frame too long, and cut short in three places. Every length was exact, a three-hour one too, and every short file was refused. Four whole files were refused as well, all of noise that was made to look like the start of a block. Real sound is very unlikely to do that, so it isn't counted as a bug.
- Read-only, unreadable, private and shared folders, and folders with another owner. A refusal always left the earlier cut in place.
- 44 odd names, each as a sheet, its folder, a recording, a title and `--out`. Paths with `/./`, `..` and links didn't hide a recording from the check that `--replace` makes.
- A running order from a pipe, a full standard output, a limit on file size, and SIGINT, SIGTERM and SIGHUP during `--replace`.
- The order of the system calls: every new file is synced before the swap, and the earlier cut is deleted only once the swap is synced.
- A 19-minute fade of 96 kHz stereo, 24-bit and float, in under 4 s each.

Not tried: FLAC files from a real encoder (these came from a script, and are uncompressed), a real power cut, and an ordinary user. Permissions were tried as root without its capabilities, which Stet's library still takes for root.

### Bug 3: a FLAC file with more after its sound is measured, and the rest is lost
one.flac is a second of silence, and a.flac is two of them joined, as one might join a recorder's equal parts.

    echo ZkxhQ4AAACKsRKxEAAAAAAAACsRA8AAArEQAAAAAAAAAAAAAAAAAAAAA//h5CACsQ0sAAABlKw== | base64 -d > one.flac
    cat one.flac one.flac > a.flac
    printf 'FILE "a.flac" WAVE\nTRACK 01 AUDIO\nINDEX 01 00:00:00\n' > a.cue
    echo 'play 1' > o.txt
    recut cut a.cue --order o.txt --out joined

**Right answer:** it exits with 1 and asks for a `--length`, which it then trusts. NOTES.md says that a FLAC file with anything but an ID3v1 tag after its sound isn't measured.

**What it did:** it exited with 0 and no warning, and ranges.csv ends the song at 00:01:00, which is half of it. The true length, `--length a.flac=00:02:00`, is refused: "it holds at most 00:01:00".

Two different one-minute files of 10 MB did the same, though a pair of unequal length was rightly refused. It also happened with a single file of 646 blocks of noise whose header counted 500: it was measured as 00:46:32, which leaves out the last 13 s, and `--length a.flac=01:00:00` was refused.

### Bug 4: `--replace` refuses our own earlier cut once it's shared with a group
With a.cue, a.flac and o.txt as above, and any group but our default one:

    recut cut a.cue --order o.txt --out album
    chgrp users album; chmod g+w album
    recut cut a.cue --order o.txt --out album --replace

**Right answer:** the new cut takes the folder's place. It's an earlier cut's folder as TICKET.md defines one, we own it, and we may write to it and to its parent. README.md and NOTES.md list what's refused, and this isn't there.

**What it did:** it exited with 1, even for root: "can't make the new folder album: access is denied". Mode 750 does the same. Nothing is lost, but nothing points to the group, so we're back to deleting the folder by hand. It works if the group comes from a setgid parent. If the owner wants this refusal, it needs a rule and a message that says why.

### For the owner to decide
Each was seen. Numbers 10 to 15 exit with 0 and give no warning.

10. **A FLAC file that was cut short takes any `--length`.** recut refuses to measure it and asks for one. With `10:00:00`, half of a 9-second file then passed for a ten-minute song. Blocks that are missing from the middle aren't noticed at all.
11. **A sheet that was cut short can pass for a whole one.** Cut off inside `INDEX 01 00:05:45`, it was read as `00:05:04`, and the lost track became part of the song before. Asking for two digits of frames would catch the first of these.
12. **A credit that's spelled a little differently covers the wrong song.** With `REM SOLOIST: Ann` on top of one sheet and `REM SOLOIST: Jo` on the next, the colon makes both comments. Ann stays above all the songs, and Jo is dropped.
13. **A one-song sheet that has its TITLE only at the top loses it,** unless it's the first sheet. Keeping just "Shenandoah" from a second sheet gave a new sheet whose only title was the first one's, "Ave".
14. **Recordings with different speaker layouts are joined.** Four channels as quad (mask 0x33) and as left, right, center and back (0x107) went into one file, so the second would play from the wrong speakers.
15. **A cut can change who may use the folder.** An empty folder of mode 770 and group `users` came out as 750 with our default group, which shuts the others out. `--replace` turned 775 into 755, and files of mode 600 into 644.
16. **Someone else's folder is refused, even if we may write to it.** For an earlier cut, recut first suggests `--replace`, and then says "it belongs to another user". For an empty folder it says only "it already exists". That matters if several singers cut on one shared disk.
17. **`--replace` is refused from inside the folder, by any name.** After `cd album` to listen, `--out ../album --replace` says "Limits: denied a write…" and "access is denied". The ticket refuses only `.`. Refusing is safe, but it should tell us to leave the folder.
18. **A whole FLAC file with an ID3v2 tag in front isn't measured.** recut says that "it isn't a WAV or a FLAC file", and then trusts any `--length`.
19. **A recording that's a link out of the sheet's folder brings up advice for programmers,** about package.stet and `Path.any_links`, and then "access is denied". This one only led out and back in, as `../k/take1.wav` in the folder k. The `--length` that it then asks for is the right advice.
