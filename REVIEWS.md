# Reviews

## 2027-01-07, of c128894
One small bug, and no panic, lost data or slow input.

### Bug
1. **A sign that spells one character several times is read as just one of them.**
   - Input: `growl 'grr…Ⅲ‼™' --parts`. Autocorrect often turns three dots into `…`.
   - Right answer: the last four are patches. NOTES.md says that "a sign that spells several such
     as ™" is a patch, and makes no exception for repeats.
   - What it did: only `™` is a patch. `…` is listed as `.  a button`, `Ⅲ` as
     `I  an antenna, swollen` and `‼` as `!  a flag`.

### For the owner to decide
- **A tall part can run through the handwriting while it goes off.** In frame 22 of `grrWrrp`, the
  second r is written on the blue wing, and is hard to find. In frame 22 of `grrYYYp`, the antler
  and the rings cross it out. `WOOWOOP` and `BLUBBLUB` (frame 22) and `gurGLEblup` (frame 23) also
  collide. The letters don't touch each other, so no rule is broken, but the ticket wanted a friend
  to be able to read them.
- **Only the keyboard's hyphen is a waist.** In `o–o—o-o`, the en dash and the em dash are patches,
  and squelch at full volume. README.md said that silence was proved for "a dash".
- **A terminal can still be sent binary data by name.** There, `a --out /dev/stdout` and
  `a --out /dev/tty` print 21 MB of PPM, and `a --sound --out /proc/self/fd/1` prints the WAV. All
  exit with 0. NOTES.md refuses only the usual names, and only for the sound.
- **`a --out x.svg` saves a PPM under that name,** with no message. Only .wav and .ppm are checked.
- **Nobody has listened to the sound yet.** This review only measured it.

### What was tried, on the built program
- Frame edges: about 1,100 sheets of tall and low parts, of 1 to 60 letters. Nothing was cut off.
- Handwriting: 600 random sheets of 3 to 58 letters, measured in every growl and mortified frame.
  Letters were apart, whole and taller in red, and m and w were wider than n and v.
- One changed letter: 200 random pairs of 1 to 100 letters. Below the handwriting, the change
  was never more than 150 pixels across.
- Sound: every kind of part, shuffled, for 200 seeds. Its length matched the cues, the silences were
  silent, capitals were at least 1.9 times as loud, and no frame of the exam was a third as loud as
  a beat.
- Odd text: accents, other scripts, emoji, control characters, bad UTF-8 and leading hyphens.
- Size: 131,000 letters, one letter with 64,000 accents, and 1000 letters of sound. Each took under
  a second.
- Saving: through a link, a dangling link and a named pipe, to a full disk, a folder and a closed
  output, and four runs to one file at once.
