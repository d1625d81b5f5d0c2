# Spell Your Stomach Growl

Type the noise your stomach made in the exam, and get a sprite sheet of the shy felt-tip creature
that made it, with a soundtrack and a list of cues to animate it by.

To build the program and draw your first creature, run these in the project's folder:

    stet build && cp tmp/main tmp/growl
    tmp/growl grrrp --out tmp/grrrp.ppm

That saves the sheet as tmp/grrrp.ppm, which any viewer of PPM pictures can open. Without `--out`,
the program prints what it makes. Here are its other options:

    tmp/growl 'mmwooOOOoop?' --seed 6 > tmp/moop.ppm
    tmp/growl 'blOrp!' --parts                     # lists what each letter becomes
    tmp/growl grrrp --sound --out tmp/grrrp.wav    # saves the soundtrack
    tmp/growl grrrp --cues                         # lists where each frame is, and when it's up

The spelling makes the body, a stretch for each letter. The seed, which is 1 unless you choose,
makes the face, the ears, the coat, the tip of the tail and the voice.

## The sheet
The sheet is a binary PPM picture that's six frames wide. Each frame is 600 by 400 pixels, however
long the spelling is. From the top row down, the creature:

1. peeks from under a school sweater
2. tiptoes between desk legs, in a row that loops
3. holds its breath
4. goes off anyway, a letter to a frame, and is mortified. This takes one to five rows
5. is slid half a biscuit, eats it, and curls up in a pencil case

## The anatomy
| | | | |
|-|-|-|-|
| **a** arched hump | **i** antenna | **q** quills | **y** antler |
| **b** bubbles | **j** jingle bell | **r** ruffle | **z** zigzag spikes |
| **c** cowlick | **k** kite-shaped plate | **s** stripes | **?** swirl, and a curl in the tail |
| **d** dorsal fin | **l** leaf | **t** toadstool | **!** flag |
| **e** freckles | **m** wool | **u** sagging underside | **space** or **-** pinched waist |
| **f** feather | **n** nub of horn | **v** chevrons | **.** or **,** button |
| **g** gullet pouch | **o** round belly | **w** wing | **anything else** sewn-on patch |
| **h** tuft of hair | **p** pom-pom | **x** sticking plaster | **capitals** swell |

Digits, long dashes and other scripts' letters are all patches.

A spelling can be any length. Past 29 letters, some go off together. Past 60, neighbors share a
stretch of body, which has one of each kind of part among them, and swells if any is a capital.
Where the body is crowded, one part can cover another.

The characters in two of Unicode 17's general categories are dropped, and no others:
- **Control (Cc):** U+0000 to U+001F and U+007F to U+009F, which include the tab, the newline and
  the carriage return.
- **Format (Cf),** such as the zero-width space, joiner and non-joiner, the word joiner, the
  byte-order mark, the soft hyphen, the direction marks and the tag characters.

The sheet, the sound, the cues and the parts are the same as without them, except that an emoji
that's joined from several stays one letter. A spelling with no letter left is refused. Other blank
characters, such as the line separator (U+2028) and the Hangul filler (U+3164), are still letters.

## The cues
`--cues` gives a line for each frame, in reading order: its number, its left and top in pixels, its
start and length in milliseconds, and its scene. A growl frame adds its first and last letters.

    20 600 1200 4660 160 growl 2-2

The scenes are `peek`, `tiptoe`, `hold`, `growl`, `mortified` and `comfort`. The first frame starts
at 0, and each of the others starts as the one before it ends.

## The sound
`--sound` gives a WAV that's exactly as long as the cues: mono, 16-bit, 44,100 samples a second. It
takes up to 1000 letters.

Each letter has a beat of 160 ms, and each kind of part has its own noise. The seed chooses the
voice: its pitch, its throat, how fast it rolls, and where the bubbles fall.

| | | | |
|-|-|-|-|
| **a** swelling aah | **i** thin squeak | **q** quack | **y** falling yowl |
| **b** boiling bubbles | **j** jingle | **r** wet roll | **z** buzz |
| **c** creak | **k** two knocks | **s** hiss | **?** rising whoop |
| **d** dull thud | **l** slosh | **t** three drips | **!** toot |
| **e** whine | **m** hum | **u** sinking groan | **space** or **-** silence |
| **f** long puff | **n** nasal honk | **v** deep rattle | **.** or **,** plip |
| **g** glug-glug | **o** round, smooth moan | **w** opening wah | **anything else** squelches |
| **h** huff | **p** pop | **x** rip | **capitals** are twice as loud |

Around the growl, and more quietly, the sweater rustles, toes plink and slide, and the clock ticks.
The mortified frames are dead silent. Then the biscuit crunches as it's bitten, and the last frame
has a small snore.

## What's proved, and what's tested
`stet prove` checks the proofs, and `stet test --scripts` runs the tests.

These things are proved, for every spelling and seed:
- **The creature** has one part for each letter, and no other letter changes that part, the face or
  the coat. Just the r's are ruffles, the o's bellies and the capitals swollen, and the tail counts
  a curl for each question mark. In every pose, the plan of its body has each kind of part that a
  stretch's letters have.
- **The sheet** is a whole PPM picture, whose frames tell the story in order and sound each letter
  once. Each frame draws your creature's body and face, and ink never lightens a pixel.
- **The handwriting** is the last 18 letters heard, in red for those that the pose has going off.
  Each letter gets a space between the frame's sides, at least 2 pixels from the next.
- **The sound** is a whole WAV that's exactly as long as the sheet's frames last. Each letter takes
  its turn while its frame is up, and swapping one changes nothing outside its beat and the next
  10 ms. After their first 10 ms, the mortified frames are silent.

The compiler also checks that making a sheet, a sound or the cues reads nothing from outside, so the
same spelling and seed give the same ones.

These things are only tested, on chosen examples and often on random ones too:
- **The picture.** No proof says where ink lands, or that a pose has the right letters going off.
  Tests look at the pixels to see that the parts, the face and the coat show, that the creature fits
  its frame, that nothing touches the handwriting, and that a changed letter changes only what it
  owns. NOTES.md gives two limits for crowded bodies.
- **The noises.** No proof says what one sounds like. Tests measure their pitch, tone and loudness.
- **The command.** That covers splitting a spelling into letters, printing the lists, the refusals,
  and saving through a full disk or a power loss.

Indexes, arithmetic and a few rules, such as that no sample reaches full scale, are checked as the
program runs. A failed check would stop it before it wrote anything, and no proof rules that out.
Whether you'd want to feed the creature was judged by eye, and nobody has listened to the sound yet.
