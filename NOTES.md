# Notes

## Open questions
- May the bellies of a creature of up to 20 letters have finer outlines under the sweater? They're to
  stay as they are, so they have. But with 19 o's and about one seed in 170, just over half of the
  sliver of body that shows in frame 1 is dark.
- Should the rings be drawn in front of a crowded body? They're behind it, as they always were. Past
  28 letters, its own parts can hide them in a frame, as 32 O's do in frame 27.

## Rules that must always hold
1. The same spelling and seed always give me the same sheet.
2. If I change one letter, only that part of my creature changes.
3. Each r is a ruffle and each o a round belly, capitals swell, and a question mark curls the tail.
   Past 60 letters, those on one stretch share its parts and its swelling.
4. Whatever I type gets a face, and it's the same creature with the same face in every frame.
5. The sound goes down the body from head to tail, and no letter is skipped or sounded twice.
6. Ink is darker where strokes overlap, and the coloring misses the edges.
7. What I get is a whole PPM picture, or a message that says why not.
8. The same spelling and seed always give me the same sound, and if I change one letter, only its
   beat changes, and at most 10 ms on either side.
9. I hear every letter once, while the frame that shows it going off is up: the sheet, the cues and
   the sound always agree.
10. I get a whole WAV, or a message that says why not.
11. Whatever I type, no two letters of the handwriting touch, and none is cut off by the frame.
12. Format and control characters never become parts of my creature.
13. Whatever I type, nothing of the creature or its rings touches my handwriting.

## Other rules
- A letter is a character as a person sees it. Accents are ignored, so ö is an o. A letter in its
  own right such as ø, a sign that spells several such as ™, and a lone accent are each a patch.
  So are long dashes and other scripts' letters.
- A sign that repeats one character counts as that character, once: …, ‼ and Ⅲ are one ., ! and I.
- Every script's question mark counts as a ?, and so do ¿, ❓, ⁉ and ‽.
- Frames stay 600 by 400, however long the spelling. So past 60 letters two r's may share a ruffle,
  and on a crowded body one part may cover another.
- On a body of o's or O's, the coat's color shows in every frame, and fewer than half of the pixels
  have red, green and blue all under 140. Each belly has its own outline. Past 20 letters, that's
  drawn with a finer nib in any frame where the bellies are close together.
- Adding or removing a letter may resize the whole body. Swapping one for another never does.
- Besides its part, a letter owns its handwritten copy above the growl. A question mark, wherever
  it's typed, also owns the tail's curl, and each further one winds it tighter, by less each
  time.
- The creature stays inside its frame, so a capital's bubbles, feather, antenna, leaf or antler is
  drawn smaller in any frame where it would reach the edge.
- The handwriting shows the last 18 letters heard, with a squiggle for any that it has no glyph for.
- There are at least 2 pixels between the ink of neighboring handwritten letters, red or violet. By
  rule 2 a wide letter can't push the others along, so it's narrowed to fit its own share of the line.
- There are at least 2 pixels of bare paper between a handwritten letter and the creature or its
  rings. In the growl and mortified frames the creature ducks: its arches flatten as far as they
  have to, and a part that would still be too tall is squashed. A capital's part stays the larger.
  By rule 2 it ducks under the lowest letter that there could be, whatever is written.
- A handwritten m is wider than an n, a w than a v, and a W than a V. Narrowing leaves a letter at
  least four fifths of its height, and a red one is taller than it will be in violet.
- The letters m, w, M and W are written with a finer nib, and a red dot, comma or dash with a broad one.
- Frames last: peek 300 ms, tiptoe 150, hold 300, growl 160 for each of its letters, mortified 300
  and comfort 500. The first starts at 0, there are no gaps, and the sound is exactly as long.
- Each letter has its own beat of 160 ms, even where letters share a frame or a stretch of body.
  Each kind of part sounds different, and the seed chooses the voice.
- An r flutters 20 to 35 times a second, an o is smooth, and a question mark rises by at least half
  an octave. A waist is silent, except within 10 ms of its ends.
- A capital is at least one and a half times as loud as its small letter would be there.
- Beats join without clicks, rrr or ooo is one unbroken noise, and no sample reaches full scale.
- A frame of the exam is quieter than any beat but a waist's. After their first 10 ms, the mortified
  frames are dead silent.
- The crunch is in the fourth comfort frame, where the biscuit is bitten, and the snore is in the
  sixth, which has the Z's. The other four are silent.
- These are refused with exit code 2, and nothing is written:
  - a spelling with no letter: an empty one, or one of only format and control characters
  - more than one of `--sound`, `--cues` and `--parts`
  - printing the sheet or the sound to a terminal. That includes an `--out` that's one of a
    terminal's usual names, such as /dev/tty, or /dev/stdout when that's a terminal
  - `--sound` for more than 1000 letters
  - an `--out` name that ends in .wav without `--sound`, or in .ppm with any of those three options,
    in capitals or not
  - an `--out` name that ends in .svg, .png, .jpg, .jpeg, .gif, .webp, .bmp, .pdf, .mp3, .ogg,
    .flac, .m4a or .mp4, in capitals or not. The message gives the ending to use: .ppm for the
    sheet, .wav for the sound, and .txt for the cues or the parts
- `--out` replaces its file, all or nothing. If the output can't be written, the exit code is 1.
  A closed pipe ends the program quietly, with 141.
