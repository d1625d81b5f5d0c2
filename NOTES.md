# Notes

There are no open questions.

## Rules that must always hold
1. The same spelling and seed always give me the same sheet and the same sound. If I change one
   letter, only its part of my creature changes, and only its beat, with at most 10 ms on either
   side.
2. Each r is a ruffle and each o a round belly, capitals swell, and a question mark curls the tail.
   Past 60 letters, those on one stretch share its parts and its swelling.
3. Whatever I type gets a face, and it's the same creature with the same face in every frame.
4. The sound goes down the body from head to tail. I hear every letter once, in a beat of its own,
   while the frame that shows it going off is up: the sheet, the cues and the sound always agree.
5. Ink is darker where strokes overlap, and the coloring misses the edges.
6. What I get is a whole PPM picture or a whole WAV, or a message that says why not.
7. Whatever I type, each handwritten letter, red or violet, has at least 2 pixels of bare paper
   between it and the next letter, the creature or its rings. None is cut off by the frame.
8. Format and control characters never become parts of my creature.

## Other rules
### Letters
- A letter is a character as a person sees it. Accents are ignored, so ö is an o. A letter in its
  own right such as ø, a sign that spells several such as ™, and a lone accent are each a patch.
- A sign that repeats one character counts as that character, once: …, ‼ and Ⅲ are one ., ! and I.
- Every script's question mark counts as a ?, and so do ¿, ❓, ⁉ and ‽.

### The creature
- Adding or removing a letter may resize the whole body. Swapping one for another never does.
- Besides its part, a letter owns its handwritten copy above the growl. A question mark, wherever
  it's typed, also owns the tail's curl, and each further one winds it tighter, by less each time.
- The creature stays inside its frame, so a capital's bubbles, feather, antenna, leaf or antler is
  drawn smaller in any frame where it would reach the edge.
- In the growl and mortified frames the creature ducks: its arches flatten as far as they have to,
  and a part that would still be too tall is squashed. A capital's part stays the larger. By rule 1
  it ducks under the lowest letter that there could be, whatever is written.
- On a body of o's or O's, the coat's color shows in every frame, and fewer than half of the pixels
  have red, green and blue all under 140. Each belly has its own outline. Past 20 letters, that's
  drawn with a finer nib in any frame where the bellies are close together.
- **A limit:** up to 20 letters, bellies keep their thick outlines, even where the sliver of body
  under the sweater is then just over half dark. That happens with 19 o's and about one seed in 170.
- **A limit:** the rings of sound are behind the body, which may hide them past 28 letters, as
  32 O's do in frame 27.

### The handwriting
- It has a squiggle for any letter that it has no glyph for.
- By rule 1 a wide letter can't push the others along, so it's narrowed to fit its own share of the
  line. That leaves it at least four fifths of its height.
- An m is wider than an n, a w than a v, and a W than a V. A red letter is taller than it will be in
  violet.
- The letters m, w, M and W are written with a finer nib, and a red dot, comma or dash with a broad
  one.

### The sound
- Frames last: peek 300 ms, tiptoe 150, hold 300, growl 160 for each of its letters, mortified 300
  and comfort 500.
- An r flutters 20 to 35 times a second, and a question mark rises by at least half an octave. A
  waist is silent, except within 10 ms of its ends.
- A capital's whole beat is at least one and a half times as loud as its small letter's would be.
- Beats join without clicks, rrr or ooo is one unbroken noise, and no sample reaches full scale.
- A frame of the exam is quieter than any beat but a waist's.
- The crunch is in the fourth comfort frame and the snore in the sixth. The other four are silent.

### The command
- These are refused with exit code 2, and nothing is written:
  - a spelling with no letter
  - more than one of `--sound`, `--cues` and `--parts`
  - an `--out` name that ends in .wav without `--sound`, or in .ppm with any of those three options,
    in capitals or not
  - an `--out` name that ends in .svg, .png, .jpg, .jpeg, .gif, .webp, .bmp, .pdf, .mp3, .ogg,
    .flac, .m4a or .mp4, in capitals or not. The message gives the ending to use: .ppm for the
    sheet, .wav for the sound, and .txt for the cues or the parts
  - printing the sheet or the sound to a terminal. That includes an `--out` that's one of a
    terminal's usual names, such as /dev/tty, or /dev/stdout when that's a terminal
  - `--sound` for more than 1000 letters
- `--out` replaces its file, all or nothing. If the output can't be written, the exit code is 1.
  A closed pipe ends the program quietly, with 141.
