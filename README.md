# Spell Your Stomach Growl

Type the noise your stomach made in the exam, and get a sprite sheet of the shy felt-tip creature
that made it.

    stet build && cp tmp/main tmp/growl

    tmp/growl grrrp --out tmp/grrrp.ppm
    tmp/growl 'mmwooOOOoop?' --seed 6 > tmp/moop.ppm
    tmp/growl 'blOrp!' --parts              # lists what each letter becomes

The spelling makes the body, a stretch for each letter. The seed, which is 1 unless you choose,
makes the face, the ears, the coat and the tip of the tail.

## The sheet
It's a binary PPM, six frames wide, and each frame is 600 by 400 pixels. From the top, the creature:

1. peeks from under a school sweater
2. tiptoes between desk legs, in a row that loops
3. holds its breath
4. goes off anyway, a letter to a frame, and is mortified. This takes one to five rows
5. is slid half a biscuit, eats it, and curls up in a pencil case

## The anatomy
| | | | |
|-|-|-|-|
| **a** arched hump | **i** antenna | **q** quills | **y** antler |
| **b** bubbles | **j** jingle bell | **r** ruffle | **z** zigzag spikes |
| **c** cowlick | **k** kite-shaped plate | **s** stripes | **?** swirl, and a curl in the tail |
| **d** dorsal fin | **l** leaf | **t** toadstool | **!** flag |
| **e** freckles | **m** wool | **u** sagging underside | **space** or **-** pinched waist |
| **f** feather | **n** nub of horn | **v** chevrons | **.** or **,** button |
| **g** gullet pouch | **o** round belly | **w** wing | **anything else** sewn-on patch |
| **h** tuft of hair | **p** pom-pom | **x** sticking plaster | **capitals** swell |

A spelling can be any length. Past 29 letters, some go off together. Past 60, neighbors share a
stretch of body, which shows one of them, and also the ruffle, belly or swelling of any other.

## What's proved, and what's tested
Proved, for every spelling and seed:
- The anatomy has one part for each letter. A part is a ruffle just when its letter is an r, a belly
  just when it's an o, and swollen just when it was read as a capital. The tail's count of curls
  is the number of question marks.
- In the anatomy, a letter's part doesn't depend on any other letter, and the face, ears, coat and
  tail tip depend on none.
- The list of frames fills its rows, and sounds every letter once, from first to last. Up to 29
  letters each get a frame of their own.
- The formula that lays ink on a pixel never lightens its red, green or blue, and darkens each one
  that the ink absorbs, unless that's already zero.

The compiler also checks that making a sheet reads no clock, file or other outside thing, so the
same spelling and seed give the same sheet.

Splitting the text into letters, and all of the drawing, are only tested. The tests look at pixels:
a changed letter changes only those near its part, the face shows in every frame, the creature fits
its frame, crossing strokes are darker, and the coloring misses its edges. They also check the PPM's
layout, the command's messages, and the longest spelling that Linux can pass. Indexes and arithmetic
are checked at run time. Whether you'd want to feed it was judged by eye.
