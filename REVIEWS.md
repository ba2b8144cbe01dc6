# Reviews

## 2027-01-09, of commit 299506a

Two bugs, both in rare cases. No wrong index, range, credit or sample turned up.

### What was tried
All of it was on the built program and a real disk.
- 3,000 random concerts, against a model that was written for this review: up to three sheets of three files, both layouts, each kind of gap and sample, fades, credits, encodings and line endings. Each cut replaced the last, and was read back with `draft`.
- 4,000 damaged sheets and WAV headers, with no panic. Odd titles, audio names and `--out` paths, links, pipes, and huge times.
- `--replace` with a kill or a disk error at each of some 180 system calls, on a disk that can't swap folders (made so by strace), with four cuts at once, and with the folder or a recording changed during the cut. The folder always held one whole cut, or came back as README.md says.
- 4.7 GB of mostly silent RF64 with fades, in 6 s and 13 MB, and 50,000 tracks in 0.2 s.

Not tried: FLAC files, whose code was only read, power cuts, and permissions as an ordinary user.

### Bug 1: a cut can delete the sheet and the recordings that it's made from
After a failed swap, README.md says that the earlier cut is inside `.partial-tree-of-NAME`. Cutting from it there, to the same name, destroys it. With any a.wav beside these:

    printf 'FILE "a.wav" WAVE\nTRACK 01 AUDIO\nINDEX 01 00:00:00\n' > a.cue
    echo 'play 1' > o.txt
    recut cut a.cue --order o.txt --out album --audio
    # The seventh fsync is the one that confirms the swap.
    strace -f -o /dev/null -e inject=fsync:error=EIO:when=7 \
      recut cut a.cue --order o.txt --out album --audio --replace
    recut cut .partial-tree-of-album/.partial-tree-[0-9]*/recut.cue --order o.txt --out album --replace

**Right answer:** the last cut leaves its own sheet and recording alone, or is refused, as it is when they lie in `album`. Rule 6 in NOTES.md says that our recordings and sheets are never changed. README.md does say that the hidden folder lasts only until the next cut, but rule 6 makes no exception for it.

**What it did:** it exited with 0 and printed nothing. The sheet and recut.wav that it was cut from were gone, and ranges.csv said to copy from that deleted file. With `--audio` it deletes them too, and then exits with 1: "can't copy from …: no such file or folder".

### Bug 2: `--audio` refuses a 20-bit WAV file that has a plain header
This is stereo at 44.1 kHz, with 20 bits used of the 24 that are stored. It's how a WAV file without an extensible header says so, and Python's `wave` reads it as 3 bytes a value. With a.cue and o.txt as above:

    python3 -c "import struct; d=bytes(6*44100); open('a.wav','wb').write(b'RIFF'+struct.pack('<I4s4sIHHIIHH4sI',36+len(d),b'WAVE',b'fmt ',16,1,2,44100,264600,6,20,b'data',len(d))+d)"
    recut cut a.cue --order o.txt --out twenty --audio

**Right answer:** it's copied. TICKET.md and NOTES.md say that a WAV that uses fewer bits than it stores qualifies by the stored size. The same format with an extensible header is copied, and `draft` measures this one rightly.

**What it did:** it exited with 1: "can't copy from a.wav: its samples are 20-bit integer, and have to be 8, 16, 24 or 32-bit integer, or 32-bit float". 12 bits in 16 is refused in the same way, and 24 in 32 as "its header is damaged". The ticket also says that this rule stays as it works today, so the owner may prefer to narrow it to extensible headers.

### For the owner to decide
README.md or NOTES.md allows each of these. Each was seen, and could hurt. The first eight exit with 0 and give no warning.
1. **`--replace` deletes our own files in the folder.** `--order album/o.txt --out album --replace` deleted the running order in use, and a recording, album/encore.wav, that the sheet didn't name. NOTES.md already asks about this.
2. **`--replace` removes a link that the cut goes through.** With album/src a link to the concert's folder, `cut album/src/a.cue --out album --replace` wrote a ranges.csv that names album/src/a.wav, which no longer leads anywhere. The recording itself was safe.
3. **A WAV header that says too little shortens the last song.** Of 10 s of sound under a header that said 3 s, as a recorder may leave after a crash, 7 s were left out.
4. **A `--length` that's too long can still get through.** For a link that leads out of the sheet's folder, `10:00:00` gave a range up to frame 45000 of a file that has 225. And with `--audio`, a `--length` that reaches into the tags after a finished WAV file's sound is accepted, so that they count as sound.
5. **Sound before INDEX 01 in a track's own file goes with the song before,** if there's no INDEX 00 and it isn't the sheet's first track. `draft` shows no gap there, so an introduction stays with the wrong song.
6. **One Windows-1252 byte in a UTF-8 sheet garbles every accent in it.** `TITLE "Zoë"` came out as `TITLE "ZoÃ«"`.
7. **A credit at the top of a pasted-in sheet goes to the song above,** if that sheet has no TITLE and its track numbers run on. Our song became the guests', and theirs became ours.
8. **Without `--audio`, recordings at 44.1 and 48 kHz are listed for one new file.**
9. **The messages after a disk error give little help.** A plain write error also says "it may or may not have been done", though nothing was swapped. After a failed swap, the message doesn't say where the earlier cut is, and `ls .partial-tree-of-album` shows nothing, as it's in a second hidden folder. The cut that puts a missing folder back says only "it already exists", even with `--replace`.
