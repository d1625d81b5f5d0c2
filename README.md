# Spell Your Stomach Growl

Type the noise your stomach made in the exam, and get a sprite sheet of the shy felt-tip creature
that made it, with a soundtrack and a list of cues to animate it by.

    stet build && cp tmp/main tmp/growl

    tmp/growl grrrp --out tmp/grrrp.ppm
    tmp/growl 'mmwooOOOoop?' --seed 6 > tmp/moop.ppm
    tmp/growl 'blOrp!' --parts              # lists what each letter becomes
    tmp/growl grrrp --sound --out tmp/grrrp.wav
    tmp/growl grrrp --cues                  # lists where each frame is, and when it's up

The spelling makes the body, a stretch for each letter. The seed, which is 1 unless you choose,
makes the face, the ears, the coat, the tip of the tail and the voice.

## The sheet
It's a binary PPM, six frames wide, and each frame is 600 by 400 pixels. From the top, the creature:

1. peeks from under a school sweater
2. tiptoes between desk legs, in a row that loops
3. holds its breath
4. goes off anyway, a letter to a frame, and is mortified. This takes one to five rows
5. is slid half a biscuit, eats it, and curls up in a pencil case

## The anatomy
| | | | |
|-|-|-|-|
| **a** arched hump | **i** antenna | **q** quills | **y** antler |
| **b** bubbles | **j** jingle bell | **r** ruffle | **z** zigzag spikes |
| **c** cowlick | **k** kite-shaped plate | **s** stripes | **?** swirl, and a curl in the tail |
| **d** dorsal fin | **l** leaf | **t** toadstool | **!** flag |
| **e** freckles | **m** wool | **u** sagging underside | **space** or **-** pinched waist |
| **f** feather | **n** nub of horn | **v** chevrons | **.** or **,** button |
| **g** gullet pouch | **o** round belly | **w** wing | **anything else** sewn-on patch |
| **h** tuft of hair | **p** pom-pom | **x** sticking plaster | **capitals** swell |

A spelling can be any length. Past 29 letters, some go off together. Past 60, neighbors share a
stretch of body, which has one of each kind of part among them, and swells if any is a capital.
Where the body is crowded, one part can cover another.

The characters in two of Unicode 17's general categories are dropped, and no others:
- **Control (Cc):** U+0000 to U+001F and U+007F to U+009F, which include the tab, the newline and
  the carriage return.
- **Format (Cf),** such as the zero-width space, joiner and non-joiner, the word joiner, the
  byte-order mark, the soft hyphen, the direction marks and the tag characters.

The sheet, the sound, the cues and the parts are the same as without them, except that an emoji
that's joined from several stays one letter. A spelling with no letter left is refused. Other blank
characters, such as the line separator (U+2028) and the Hangul filler (U+3164), are still letters.

## The cues
`--cues` gives a line for each frame, in reading order: its number, its left and top in pixels, its
start and length in milliseconds, and its scene. A growl frame adds its first and last letters.

    20 600 1200 4660 160 growl 2-2

The scenes are `peek`, `tiptoe`, `hold`, `growl`, `mortified` and `comfort`.

## The sound
`--sound` gives a WAV that's exactly as long as the cues: mono, 16-bit, 44,100 samples a second. It
takes up to 1000 letters.

Each letter has a beat of 160 ms, and each kind of part has its own noise. The seed chooses the
voice: its pitch, its throat, how fast it rolls, and where the bubbles fall.

| | | | |
|-|-|-|-|
| **a** swelling aah | **i** thin squeak | **q** quack | **y** falling yowl |
| **b** boiling bubbles | **j** jingle | **r** wet roll | **z** buzz |
| **c** creak | **k** two knocks | **s** hiss | **?** rising whoop |
| **d** dull thud | **l** slosh | **t** three drips | **!** toot |
| **e** whine | **m** hum | **u** sinking groan | **space** or **-** silence |
| **f** long puff | **n** nasal honk | **v** deep rattle | **.** or **,** plip |
| **g** glug-glug | **o** round, smooth moan | **w** opening wah | **anything else** squelches |
| **h** huff | **p** pop | **x** rip | **capitals** are twice as loud |

Around the growl, and more quietly, the sweater rustles, toes plink and slide, and the clock ticks.
The mortified frames are dead silent. Then the biscuit crunches as it's bitten, and the last frame
has a small snore.

## What's proved, and what's tested
Proved, for every spelling and seed:
- **The anatomy** has one part for each letter. Each r is a ruffle, each o is a belly and each
  capital is swollen, and no other letter is. The tail counts one curl for each question mark. A
  letter's part doesn't depend on any other letter, and the face, ears, coat and tail tip depend on
  none.
- **The plan of the body,** in any pose, has a stretch for each letter up to 60, with that letter's
  part. It's marked to bulge just when that letter is a capital or is going off. Past 60 letters, a
  shared stretch has every kind of part among its letters, and no others. It's marked to bulge just
  when one of them is a capital, or the first is going off.
- **The list of frames** tells the story in the order above, fills its rows, and sounds every letter
  once, from first to last. Up to 29 letters each get a frame of their own.
- **The sheet** is a whole PPM picture, with each frame of that list in reading order.
- **Each frame** draws one body and one face, and both are your creature's. Any growl that it writes
  is your spelling.
- **The handwriting** is the last 18 letters heard, in order, with the red pen for just those that
  are going off. Each letter gets a space of its own, at least 25 pixels wide and between the
  frame's sides. The spaces are at least 2 pixels apart.
- **Ink** never lightens a pixel. Where it wets one, it darkens each of the red, green and blue that
  it absorbs, unless that's already zero.
- **The timeline** behind the cues and the sound has the sheet's frames, in order. It starts at 0,
  has no gaps, and gives each frame its scene's length.
- **The sound** is a whole WAV, exactly as long as that timeline. A growl frame's letters take turns
  of 160 ms while it's up, and after a turn's first 10 ms there's only that letter's noise. After
  their first 10 ms, the mortified frames are silent.
- **Swapping one letter for another** changes no sound outside its beat and the 10 ms that follow.
- **A letter's noise** is silence for a space or a hyphen (-), though not for a longer dash. A
  capital's is exactly twice its small letter's.

The compiler also checks that making a sheet, a sound or the cues reads no clock, file or other
outside thing, so the same spelling and seed give the same ones.

The proofs stop short of the picture: none says where ink lands, how large a thing is, what it
looks like or whether something covers it. Nor is it proved that the body and the handwriting are
told the right letters to show going off. All that is only tested, mostly on pixels:
- The sweater, the desks, the clock and the sign, the hand, the biscuit and the pencil case are in
  their frames.
- In every pose a ruffle, a belly, a swelling and a curl are drawn, and the creature keeps its coat,
  ears and eyes. The face shows, and the creature fits its frame, for chosen and random spellings.
- Every capital's part is larger than its small letter's, on a standing creature of 1, 7 or 16
  letters. On one of 3, 8 or 12, a part that stands out from the body still shows among bellies.
- A body of o's or O's is less than half dark, and shows its coat. That's tried on chosen lengths in
  every frame, and on random ones where it bunches up, except for 18 to 20 letters under the
  sweater. On 21, 40 and 60 bellies, the outlines can be counted where it eats and sleeps.
- The bulge, the jump, the rings and the red letters follow the sound from head to tail.
- Handwritten letters have 2 bare pixels between them and stay clear of the frame's edges, red or
  violet. An m is wider than an n, a w than a v, and a W than a V. Fitting a letter to its space
  leaves it four fifths of its height, and it's taller in red. That's tried on chosen and random
  spellings.
- The creature and its rings stay 2 bare pixels below the handwriting. That's tried on every kind of
  part, small and swollen, and on chosen and random spellings of 1 to 150 letters. The rings still
  show on creatures of 1, 7 or 12 capitals. On ones of 1, 7, 12 or 19 letters, a part that stands
  out from the body still shows as it ducks, and a capital's has more ink than its small letter's.
- A changed letter changes only the pixels near its part and its handwritten copy, and for a
  question mark the tail. That's tried on chosen and random spellings of 1 to 150 letters.
- Crossing strokes are darker, and the coloring misses its edges.

No proof says what a noise sounds like, or that it's more than silence. That's only tested, by
measuring samples for chosen and random seeds:
- An r flutters, an o is smooth, a question mark rises, and rrr and ooo are unbroken.
- Each kind of part differs from every other in its pitch, its tone or its shape. None is shrill,
  and each is still loud without its bass.
- A capital's whole beat is half as loud again, even after a loud one, and beats join without clicks.
- The exam is heard in its frames, and is quieter than any beat but a waist's.

Writing the timeline out as lines, with each frame's left and top, is only tested.

That no letter is a format or control character is checked as each letter is made, and tested on
every character. Splitting the text into letters and telling which are capitals or question marks
are only tested. So is the command: its refusals and messages, a full disk, a kill or a power loss
while it saves, and the longest spelling that Linux can pass. A few chosen seeds test that a later
version grows the same creatures, and one that it makes the same sound.

Indexes, arithmetic, each frame's size, that a pose has the right number of stretches for its
creature, and that no sample reaches full scale are checked at run time. A failed check would stop
the program before it wrote anything, and no proof rules that out. Whether you'd want to feed it was
judged by eye. So was the sound, from spectrograms: nobody has listened to it yet.
