# Reviews

## 2027-01-07, a second look at the same code (f5829b4)
No new bug. What the review below found is still open.

### For the owner to decide
- **A long run of o's loses its coat.** With 60 o's and `--seed 2`, the body is yellow with stripes
  in frame 15. In frame 51, where it bunches up to eat, the outlines crowd together and it's nearly
  black. It's dark in frame 54 too. At 45 o's it's partly dark, and at 30 it's fine. NOTES.md lets
  parts cover each other, and the head keeps its color, but SPEC.md wants the creature recognizable
  in every pose.
- **A character that nobody can see counts as a letter.** `"$(printf 'grrrp\342\200\213')"` ends in
  a zero-width space, as pasted text may, and looks just like `grrrp`. It gets a patch, a squiggle
  and a beat, and 36 frames in place of 30. A byte-order mark, a soft hyphen and a direction mark
  are patches too. README.md makes "anything else" a patch, but NOTES.md says that a letter is "a
  character as a person sees it".
- **A growl in another script is all patches and squiggles.** `урррр`, `ぐぅぅぅ〜` and `12345` give the
  same WAV, byte for byte. That's as written, but a friend can't read the first two off the sheet.

### What was tried, on the built program
- The ticket, against a build of f60fe3c, from before it. For 150 random spellings and seeds, the
  sound, the cues and the parts were the same. Pixels changed only in the top 106 rows of the growl
  and mortified frames. In 624 sheets with one written letter, and 200 of dots, commas and dashes,
  every letter kept four fifths of its height.
- Hidden parts: 338 pairs that differ in one letter or its case, of 5 to 60 letters. Each change
  showed on the body. But a lone o among 59 R's can vanish while it eats, as NOTES.md allows.
- Poses, by eye: peeking, tiptoeing, eating and sleeping for 1 to 55 letters, faces for 12 seeds,
  and every handwritten glyph.
- Sound: every ordered pair of kinds of part, in small letters and in capitals, with seeds 0, 5 and
  the largest. No join measured as a click, and no sample reached full scale. Nobody has listened.
- The same bytes on one core, and in another locale and time zone.
- Arguments: seeds out of range, repeated options, and spellings that look like options.
- Saving: names that are long, odd or not UTF-8, a loop of links, a file-size limit, appending
  through /dev/stdout, and 90 runs sent a signal at different moments. A stopped run left the old
  file whole, and no stray file.

## 2027-01-07, of c128894
One small bug, and no panic, lost data or slow input.

### Bug
1. **A sign that spells one character several times is read as just one of them.**
   - Input: `growl 'grr…Ⅲ‼™' --parts`. Autocorrect often turns three dots into `…`.
   - Right answer: the last four are patches. NOTES.md says that "a sign that spells several such
     as ™" is a patch, and makes no exception for repeats.
   - What it did: only `™` is a patch. `…` is listed as `.  a button`, `Ⅲ` as
     `I  an antenna, swollen` and `‼` as `!  a flag`.

### For the owner to decide
- **A tall part can run through the handwriting while it goes off.** In frame 22 of `grrWrrp`, the
  second r is written on the blue wing, and is hard to find. In frame 22 of `grrYYYp`, the antler
  and the rings cross it out. `WOOWOOP` and `BLUBBLUB` (frame 22) and `gurGLEblup` (frame 23) also
  collide. The letters don't touch each other, so no rule is broken, but the ticket wanted a friend
  to be able to read them.
- **Only the keyboard's hyphen is a waist.** In `o–o—o-o`, the en dash and the em dash are patches,
  and squelch at full volume. README.md said that silence was proved for "a dash".
- **A terminal can still be sent binary data by name.** There, `a --out /dev/stdout` and
  `a --out /dev/tty` print 21 MB of PPM, and `a --sound --out /proc/self/fd/1` prints the WAV. All
  exit with 0. NOTES.md refuses only the usual names, and only for the sound.
- **`a --out x.svg` saves a PPM under that name,** with no message. Only .wav and .ppm are checked.
- **Nobody has listened to the sound yet.** This review only measured it.

### What was tried, on the built program
- Frame edges: about 1,100 sheets of tall and low parts, of 1 to 60 letters. Nothing was cut off.
- Handwriting: 600 random sheets of 3 to 58 letters, measured in every growl and mortified frame.
  Letters were apart, whole and taller in red, and m and w were wider than n and v.
- One changed letter: 200 random pairs of 1 to 100 letters. Below the handwriting, the change
  was never more than 150 pixels across.
- Sound: every kind of part, shuffled, for 200 seeds. Its length matched the cues, the silences were
  silent, capitals were at least 1.9 times as loud, and no frame of the exam was a third as loud as
  a beat.
- Odd text: accents, other scripts, emoji, control characters, bad UTF-8 and leading hyphens.
- Size: 131,000 letters, one letter with 64,000 accents, and 1000 letters of sound. Each took under
  a second.
- Saving: through a link, a dangling link and a named pipe, to a full disk, a folder and a closed
  output, and four runs to one file at once.
