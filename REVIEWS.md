# Reviews

## 2027-01-08, at 81113c0

I found one bug. I ran the built server with:

- 400 random plays, with ties, events and corrections. The plans, advice and lists all matched a
  brute-force model. The largest play, with five shapes of pauses, was fitted in under a second.
- Every role, an outsider, a describer dismissed in mid-upload, repeats with keys, odd bodies and paths.
- Uploads, corrections, deletions and lists all at once, and then `kill -9` and a restart.
- Uploads from 1 byte to 100 MiB, cut short or sent over 40 s, and WAVs with odd headers.
- Audio files that were damaged, replaced during a download, or reached through a link.

### Bug

**1. A crashed recorder's WAV can be accepted at any duration, depending on how its sound begins.**
This writes 10 s of near silence (8-bit, 8 kHz), with 0 as the audio's size and no chunk after it:

```python
import struct
open("crashed.wav", "wb").write(
    b"RIFF" + struct.pack("<I", 36) + b"WAVEfmt " + struct.pack("<IHHIIHH", 16, 1, 1, 8000, 8000, 1, 8)
    + b"data" + bytes(4) + b"\x7e" * 4 + b"\x80" * 79996)
```

- **Input:** in a play with one pause, from 60,000 to 63,000, and a description that may play from 0
  to 90,000, upload it to `/short?duration_ms=2000`. Or upload it with 10000, and correct that to 2000.
- **Right answer:** 400 `longer_than_stated`, giving 10000 ms. README.md says that such audio "is
  measured to the end of the file", and NOTES.md's rule 9 forbids both the upload and the correction.
  The same file does get that 400 if its first four samples are 0x80 and not 0x7e.
- **What happened:** both got 204. A list was then issued with the cue from 60,000 to 62,000, so the
  10 s clip runs 7 s into dialogue, with no warning.

It isn't just 8-bit audio. A 16-bit, 48 kHz file whose first samples are 9000 and 9050 was accepted,
and then corrected to 1 ms. So were 5 of 200 uploads that began at different points in a 220 Hz tone.

### Gaps for the owner to decide

README.md or NOTES.md names each of these. I saw each one, and it could hurt a user.

1. **Audio that isn't measured can play over dialogue.** An upload typed as MP3 was corrected from
   25,000 ms to 1 ms, and planned at that. Uncompressed WAVs of 10 s were accepted as 2,000 ms if they
   had an ID3 tag in front, an odd-sized chunk with no padding, the ambisonic format, or a header
   that gave only the first second. Nothing in a reply says which recordings were measured.
2. **A revision that leaves out the events can spoil one.** A clip was tied to 500 ms after a shot at
   61,000. Resending its details without the two event fields got 200, and moved it to 500.
3. **One play's audio slows every other play's corrections.** With 8 GB of same-sized files in a
   stranger's play, a correction took 4.5 s, even one that changed nothing or got 403. Of 24 at once,
   7 got 503 after 30 s. With a million empty files added to the audio folder, one took 3.4 s.
4. **Correcting a WAV to less than its length gets 400,** where the ticket says 204. That's the open
   question in NOTES.md. I'd keep the 400, since the clip would otherwise play over dialogue.
5. **The join code can be guessed without limit.** 3,000 wrong guesses took 1 s, and the right code
   then worked.
6. **Any member who knows your id can put you on their crews.** One account added 200 plays to
   another's `/plays`, and the only way out is to leave each.

## 2027-01-08, a second review, at 2ab7293

I found no new bug. The code hasn't changed, so the one above still stands. I ran the built server with:

- Data that two older builds saved (9a3ddec and 7fdb7a1), with its lists, keys and corrections.
- 1,400 uploads with keys whose clients hung up, each repeated after a newer take. Also a logout, a
  revision and the play's deletion in mid-upload.
- Each of the store's files cut short, removed or with a bit flipped, a second server on the same data,
  and writes that failed for a while. Every list was intact, or the server refused to start.
- 2,000 lists of a play with 260 descriptions, then a kill, and then every description deleted. Every
  list, and all 926 takes that they play, were unchanged.
- 40 lists at once, and up to 64 plans at once, of a play with 1,000 descriptions and 10,000 pauses.
- Resumed downloads, chunked uploads, corrections of files at multiples of 64 KiB, extreme positions
  and cue numbers, odd names, labels and join codes, and pages of `/plays` while plays were deleted.

### Gaps for the owner to decide

I saw each of these, and it could hurt a user. README.md or NOTES.md gives the rule behind the first four.

1. **An operator can stop a play from ever getting another list.** One issued 2,000 empty lists in 3 s.
   After dismissing them, the owner got 409 for `opening`, and 409 for deleting the play. Old takes use
   up the quota for good too. After 81 lists, each with a new 100 MiB take, the next take got 403, whose
   whole message was "over_quota". Deleting the recording didn't help.
2. **An overlong WAV from before uploads were measured is still issued, with no warning.** A 6 s take,
   stored as 900 ms, was cued in a 1 s pause. Correcting it to 900 got 204, which looks like a check
   that passed. Correcting it to 901 got 400, giving 6000 ms.
3. **After a crash, a repeated upload can overwrite a newer take.** I killed the server during 80
   uploads with keys, uploaded a newer take, and then repeated each. Of the 27 that had been saved, 9
   were saved again, and the newer take was lost.
4. **A play can't be handed over.** Appointing a new owner got 400, and leaving got 409. So an owner
   who has left the company keeps every right, and nobody else can change the crew.
5. **With little memory, readers of a very large play can get its list refused.** I had 16 callers
   keep reading the plan of the 1,000 descriptions. With `STET_MEMORY=512M`, 4 of 10 lists got 500
   `unsure`, and weren't issued. With 1G all 10 were issued, but none of 202 reads succeeded: they got
   500 `over_cpu` or 503. Another play's lists were all issued, and at 4G, 64 reads at once succeeded.
   That's the library holding off callers, but README.md doesn't say how much memory fitting needs.
6. **A list that was issued before 72c288b no longer has the same bytes.** Its `"to_fit":{}` now has two
   nulls, and an unrecorded description gains `"duration_ms":null`. Its cues and audio are the same. A
   ticket asked for those nulls, but rule 6 and README.md's "byte for byte" make no exception for them.
7. **An upload can get 409 `key_reused`, and yet replace the take.** That happened when its sender used
   the same key for another write while the audio was arriving. Only an `x-partly-done` header says so.
