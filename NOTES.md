# Notes

## Open questions
- **How should each r get a ruffle past 60 letters?** A frame has room for 60 stretches of body, so
  rule 3 can't be met letter by letter there. A shared stretch has one of each kind of part among
  its letters, and swells with all of them if any is a capital. So two r's on one stretch share a
  ruffle, and 120 r's look like 60. The alternatives are larger frames, or refusing such a spelling,
  which breaks rule 4.
- **May one part cover another on a crowded body?** It does now. From about 14 letters, a small part
  in a bend can be wholly hidden by capitals such as A, M, O, R or W, and from about 45 by the body
  itself. Bellies on both sides can hide a space's waist sooner. Making room would move a part when
  its neighbor changes, which breaks rule 2, so the alternative is again larger frames.
- **Should the face depend on the spelling?** Then changing one letter would change more than that
  letter's part. So the face, ears, coat and tail tip come from the seed alone, and two growls with
  one seed look like siblings.
- **Should the growl be heard?** The spec's last line allows sound as WAV, but all that it describes
  is a PPM sheet. There is no sound.

## Rules that must always hold
1. The same spelling and seed always give me the same sheet.
2. If I change one letter, only that part of my creature changes.
3. Each r is a ruffle and each o a round belly, capitals swell, and a question mark curls the tail.
   Past 60 letters, those on one stretch share its parts and its swelling (see above).
4. Whatever I type gets a face, and it's the same creature with the same face in every frame.
5. The sound goes down the body from head to tail, and no letter is skipped or sounded twice.
6. Ink is darker where strokes overlap, and the coloring misses the edges.
7. What I get is a whole PPM picture, or a message that says why not.

## Other rules
- A letter is a character as a person sees it. Accents are ignored, so ö is an o. A letter in its
  own right such as ø, a sign that spells several such as ™, and a lone accent are each a patch.
- Every script's question mark counts as a ?, and so do ¿, ❓, ⁉ and ‽.
- Adding or removing a letter may resize the whole body. Swapping one for another never does.
- Besides its part, a letter owns its handwritten copy above the growl. A question mark, wherever
  it's typed, also owns the tail's curl, and each further one winds it tighter, by less each
  time.
- The creature stays inside its frame, so a capital's bubbles, feather, antenna, leaf or antler is
  drawn smaller in any frame where it would reach the edge.
- The handwriting shows the last 18 letters heard, with a squiggle for any that it has no glyph for.
- An empty spelling is refused, with exit code 2. So is printing the sheet to a terminal.
- `--out` replaces its file, all or nothing. If the output can't be written, the exit code is 1.
  A closed pipe ends the program quietly, with 141.
