// These tests run the real main on a simulated machine.
import server/scenarios {
  CommandResult, check_all_or_nothing, main_host, read_file, read_file_bytes, run_command,
  write_file,
}
import ./canvas { Color }
import ./geometry { Point, point, whole }
import ./helpers { is_coat_of, split_into_letters }
import ./pens
import ./sheet
import ./soundtrack

fn with_tool(scene: fn()) { scenarios.run(main, autostart: false, scene) }

// Expects exit code 2, a message with these words, and nothing written.
fn expect_refusal(arguments: Str, out: Str, words: Str) {
  write_file(out, "the old one")
  refused = run_command("{arguments} --out {out}")
  expect refused.exit_code == 2 and refused.stdout == "" and refused.stderr.contains(words)
  expect read_file(out) == "the old one"
}

// --- Spellings, and the list of parts ---

test "it says what each letter becomes" with scenarios {
  with_tool(() => {
    expect run_command("'rO?' --parts") == CommandResult {
      stdout: "r  a ruffle\nO  a round stretch of belly, swollen\n"
        + "?  a swirl, and a curl in the tail\n",
    }
  })
}

test "it has a part for every key" with scenarios {
  with_tool(() => {
    expect run_command("'abcdefghijklmnopqrstuvwxyz?! -.,7' --parts")
      == CommandResult { stdout: every_part }
  })
}

const every_part = """
  a  an arched hump
  b  bubbles
  c  a cowlick
  d  a dorsal fin
  e  freckles
  f  a feather
  g  a gullet pouch
  h  a tuft of hair
  i  an antenna
  j  a jingle bell
  k  a kite-shaped plate
  l  a leaf
  m  mounds of wool
  n  a nub of horn
  o  a round stretch of belly
  p  a pom-pom
  q  quills
  r  a ruffle
  s  stripes
  t  a toadstool
  u  a sagging underside
  v  chevrons
  w  a wing
  x  a cross of sticking plaster
  y  an antler
  z  zigzag spikes
  ?  a swirl, and a curl in the tail
  !  a flag
  {' '}  a pinched waist
  -  a pinched waist
  .  a button
  ,  a button
  7  a sewn-on patch

  """

test "a letter is listed without its accent or its style" with scenarios {
  with_tool(() => {
    expect run_command("'¿Öø™Ж？ｒⅢ' --parts").stdout.lines() == [
      "?  a swirl, and a curl in the tail",
      "O  a round stretch of belly, swollen",
      "ø  a sewn-on patch",
      "™  a sewn-on patch",
      "Ж  a sewn-on patch, swollen",
      "?  a swirl, and a curl in the tail",
      "r  a ruffle",
      "I  an antenna, swollen",
    ]
  })
}

test "after --, a spelling may start with a dash" with scenarios {
  with_tool(() => {
    expect run_command("--parts -- -grr") == CommandResult {
      stdout: "-  a pinched waist\ng  a gullet pouch\nr  a ruffle\nr  a ruffle\n",
    }
  })
}

test "characters that can't be seen add no part and no frame" with scenarios {
  with_tool(() => {
    expect run_command("'grrrp\u{200b}' --cues")
      == CommandResult { stdout: opening_cues + grrrp_cues }
    expect run_command("'\u{feff}gr\u{ad}r\u{200e}rp\u{200b}\r' --parts") == CommandResult {
      stdout: "g  a gullet pouch\nr  a ruffle\nr  a ruffle\nr  a ruffle\np  a pom-pom\n",
    }

    expect run_command("'o…‼—👩\u{200d}🍳\u{2060}' --parts") == CommandResult {
      stdout: "o  a round stretch of belly\n.  a button\n!  a flag\n"
        + "—  a sewn-on patch\n👩  a sewn-on patch\n",
    }

    expect_refusal("'\u{200b}\u{200e}\t'", "empty.ppm", "needs at least one letter")
  })
}

test "the list of parts passes no control character to the terminal" with scenarios {
  with_tool(() => {
    expect run_command("'\u{1b}\u{2028}' --parts")
      == CommandResult { stdout: "\u{fffd}  a sewn-on patch\n" }
  })
}

// --- The cues ---

test "it lists where each frame is and when it's up" with scenarios {
  with_tool(() => {
    expect run_command("a --cues") == CommandResult { stdout: opening_cues + one_letter_cues }
    expect run_command("grrrp --cues") == CommandResult { stdout: opening_cues + grrrp_cues }
    expect run_command("'grö p❓' --cues --seed 9")
      == CommandResult { stdout: opening_cues + six_letter_cues }

    expect run_command("'GRRRrrrwoooOOOmmm-blublub-urgh?' --cues")
      == CommandResult { stdout: opening_cues + long_cues }
  })
}

test "the cues can be saved, or read on a terminal" with scenarios {
  with_tool(() => {
    expect run_command("grrrp --cues -o cues.txt") == CommandResult {}
    expect read_file("cues.txt") == opening_cues + grrrp_cues
    on_terminal = run_command("grrrp --cues", has_terminal: true)
    expect on_terminal.exit_code == 0 and on_terminal.stdout.contains("4660 160 growl 2-2")
  })
}

test "wide letters have the usual parts and cues" with scenarios {
  with_tool(() => {
    expect run_command("WWW --parts") == CommandResult { stdout: "W  a wing, swollen\n".repeat(3) }
    expect run_command("WWWWWWWWWW --cues")
      == CommandResult { stdout: opening_cues + ten_letter_cues }
  })
}

const opening_cues = """
  1 0 0 0 300 peek
  2 600 0 300 300 peek
  3 1200 0 600 300 peek
  4 1800 0 900 300 peek
  5 2400 0 1200 300 peek
  6 3000 0 1500 300 peek
  7 0 400 1800 150 tiptoe
  8 600 400 1950 150 tiptoe
  9 1200 400 2100 150 tiptoe
  10 1800 400 2250 150 tiptoe
  11 2400 400 2400 150 tiptoe
  12 3000 400 2550 150 tiptoe
  13 0 800 2700 300 hold
  14 600 800 3000 300 hold
  15 1200 800 3300 300 hold
  16 1800 800 3600 300 hold
  17 2400 800 3900 300 hold
  18 3000 800 4200 300 hold

  """

const one_letter_cues = """
  19 0 1200 4500 160 growl 1-1
  20 600 1200 4660 300 mortified
  21 1200 1200 4960 300 mortified
  22 1800 1200 5260 300 mortified
  23 2400 1200 5560 300 mortified
  24 3000 1200 5860 300 mortified
  25 0 1600 6160 500 comfort
  26 600 1600 6660 500 comfort
  27 1200 1600 7160 500 comfort
  28 1800 1600 7660 500 comfort
  29 2400 1600 8160 500 comfort
  30 3000 1600 8660 500 comfort

  """

const grrrp_cues = """
  19 0 1200 4500 160 growl 1-1
  20 600 1200 4660 160 growl 2-2
  21 1200 1200 4820 160 growl 3-3
  22 1800 1200 4980 160 growl 4-4
  23 2400 1200 5140 160 growl 5-5
  24 3000 1200 5300 300 mortified
  25 0 1600 5600 500 comfort
  26 600 1600 6100 500 comfort
  27 1200 1600 6600 500 comfort
  28 1800 1600 7100 500 comfort
  29 2400 1600 7600 500 comfort
  30 3000 1600 8100 500 comfort

  """

const six_letter_cues = """
  19 0 1200 4500 160 growl 1-1
  20 600 1200 4660 160 growl 2-2
  21 1200 1200 4820 160 growl 3-3
  22 1800 1200 4980 160 growl 4-4
  23 2400 1200 5140 160 growl 5-5
  24 3000 1200 5300 160 growl 6-6
  25 0 1600 5460 300 mortified
  26 600 1600 5760 300 mortified
  27 1200 1600 6060 300 mortified
  28 1800 1600 6360 300 mortified
  29 2400 1600 6660 300 mortified
  30 3000 1600 6960 300 mortified
  31 0 2000 7260 500 comfort
  32 600 2000 7760 500 comfort
  33 1200 2000 8260 500 comfort
  34 1800 2000 8760 500 comfort
  35 2400 2000 9260 500 comfort
  36 3000 2000 9760 500 comfort

  """

const ten_letter_cues = """
  19 0 1200 4500 160 growl 1-1
  20 600 1200 4660 160 growl 2-2
  21 1200 1200 4820 160 growl 3-3
  22 1800 1200 4980 160 growl 4-4
  23 2400 1200 5140 160 growl 5-5
  24 3000 1200 5300 160 growl 6-6
  25 0 1600 5460 160 growl 7-7
  26 600 1600 5620 160 growl 8-8
  27 1200 1600 5780 160 growl 9-9
  28 1800 1600 5940 160 growl 10-10
  29 2400 1600 6100 300 mortified
  30 3000 1600 6400 300 mortified
  31 0 2000 6700 500 comfort
  32 600 2000 7200 500 comfort
  33 1200 2000 7700 500 comfort
  34 1800 2000 8200 500 comfort
  35 2400 2000 8700 500 comfort
  36 3000 2000 9200 500 comfort

  """

const long_cues = """
  19 0 1200 4500 160 growl 1-1
  20 600 1200 4660 160 growl 2-2
  21 1200 1200 4820 160 growl 3-3
  22 1800 1200 4980 160 growl 4-4
  23 2400 1200 5140 160 growl 5-5
  24 3000 1200 5300 160 growl 6-6
  25 0 1600 5460 160 growl 7-7
  26 600 1600 5620 160 growl 8-8
  27 1200 1600 5780 160 growl 9-9
  28 1800 1600 5940 160 growl 10-10
  29 2400 1600 6100 160 growl 11-11
  30 3000 1600 6260 160 growl 12-12
  31 0 2000 6420 160 growl 13-13
  32 600 2000 6580 160 growl 14-14
  33 1200 2000 6740 320 growl 15-16
  34 1800 2000 7060 160 growl 17-17
  35 2400 2000 7220 160 growl 18-18
  36 3000 2000 7380 160 growl 19-19
  37 0 2400 7540 160 growl 20-20
  38 600 2400 7700 160 growl 21-21
  39 1200 2400 7860 160 growl 22-22
  40 1800 2400 8020 160 growl 23-23
  41 2400 2400 8180 160 growl 24-24
  42 3000 2400 8340 160 growl 25-25
  43 0 2800 8500 160 growl 26-26
  44 600 2800 8660 160 growl 27-27
  45 1200 2800 8820 160 growl 28-28
  46 1800 2800 8980 160 growl 29-29
  47 2400 2800 9140 320 growl 30-31
  48 3000 2800 9460 300 mortified
  49 0 3200 9760 500 comfort
  50 600 3200 10260 500 comfort
  51 1200 3200 10760 500 comfort
  52 1800 3200 11260 500 comfort
  53 2400 3200 11760 500 comfort
  54 3000 3200 12260 500 comfort

  """

// --- The sheet ---

test "it saves the sheet for the spelling and the seed" with scenarios {
  with_tool(() => {
    expect run_command("grrrp --seed 4 -o grrrp.ppm") == CommandResult {}
    expect read_file_bytes("grrrp.ppm") == sheet.render(spelling.read("grrrp"), 4)
  })
}

test "it says why it can't deliver a sheet" with scenarios {
  with_tool(() => {
    expect run_command("o -o missing/o.ppm") == CommandResult {
      exit_code: 1,
      stderr: "growl: \"missing/o.ppm\": no such file or folder\n",
    }

    expect run_command("o --seed -1").exit_code == 2
    on_terminal = run_command("o", has_terminal: true)
    expect on_terminal.exit_code == 2
    expect (on_terminal.stdout + on_terminal.stderr).contains("add --out FILE.ppm")
  })
}

// Has the command save a sheet, and returns what follows its header.
fn saved_pixels(arguments: Str, out: Str) -> List<u8> {
  expect run_command("{arguments} --out {out}") == CommandResult {}
  saved = read_file_bytes(out) else panic("the sheet was saved")
  copy (saved.cut_bytes("\n255\n").1 else panic("a sheet has a header"))
}

// Frames count from 1, as in the cues.
fn color_in(pixels: [u8], frame: Int, spot: Point) -> Color {
  (left, top) = ((frame - 1) % 6 * 600, (frame - 1) / 6 * 400)
  at = ((top + whole(spot.y)) * 3600 + left + whole(spot.x)) * 3
  Color { red: pixels[at], green: pixels[at + 1], blue: pixels[at + 2] }
}

// An r or a v for each red or violet letter in a frame, or a ? for any other ink.
fn handwriting_in(pixels: [u8], frame: Int) -> Text {
  band = List.filled_by(598 * 92, at => point(F64(at / 92), F64(at % 92)))
  ink = band.filter(spot => color_in(pixels, frame, spot) != canvas.paper)
  expect ink.all(spot => 0 < spot.x < 597 and spot.y > 0)
  split_into_letters(ink)
    .map(letter => {
      colors = letter.map(spot => color_in(pixels, frame, spot))
      is_red = colors.any(color => is_coat_of(color, pens.red))
      is_violet = colors.any(color => is_coat_of(color, pens.violet))
      if is_red == is_violet { "?" } else if is_red { "r" } else { "v" }
    })
    .join("")
}

test "wide letters can be told apart on the saved sheet" with scenarios {
  set_time_limit(120s)
  (arguments, out, frame, letters) = each(
    ("W".repeat(10), "ten.ppm", 20, "vr"),
    ("W".repeat(10), "ten.ppm", 30, "vvvvvvvvvv"),
    ("m".repeat(18) + " --seed 6", "full.ppm", 42, "vvvvvvvvvvvvvvvvvv"),
    ("M".repeat(58) + " --seed 3", "long.ppm", 47, "vvvvvvvvvvvvvvvvrr"),
    ("W", "one.ppm", 19, "r"),
  )

  with_tool(() => {
    expect handwriting_in(saved_pixels(arguments, out), frame) == letters
  })
}

test "a wing, an antler or the rings aren't among the letters on the saved sheet" with scenarios {
  set_time_limit(120s)
  typed = each("grrWrrp", "grrYYYp", "WOOWOOP", "BLUBBLUB")
  with_tool(() => {
    expect handwriting_in(saved_pixels(typed, "wing.ppm"), 22) == "vvvr"
  })
}

test "a body of 60 o's is still yellow where it eats and where it sleeps" with scenarios {
  set_time_limit(120s)
  with_tool(() => {
    pixels = saved_pixels("o".repeat(60) + " --seed 2", "coat.ppm")

    // Each of these boxes is all body, or body and bare paper, in frames 51 and 54.
    for (left, top, right, bottom) in [(1520, 3420, 1690, 3500), (3290, 3362, 3400, 3386)] {
      var body = 0, dark = 0, yellow = 0
      for y in top..bottom {
        for pixel in pixels[(y * 3600 + left) * 3..(y * 3600 + right) * 3].chunks(3) {
          if Color { red: pixel[0], green: pixel[1], blue: pixel[2] } != canvas.paper { body += 1 }
          if pixel.all(shade => shade < 140) { dark += 1 }
          if pixel[0] > 220 and pixel[1] > 170 and pixel[2] < 160 { yellow += 1 }
        }
      }

      expect 2 * dark < body and 4 * yellow > body
    }
  })
}

// --- The sound ---

test "it saves the sound for the spelling and the seed" with scenarios {
  with_tool(() => {
    expect run_command("grrrp --sound --out growl.wav") == CommandResult {}
    expect read_file_bytes("growl.wav")?.size == 758_564
    expect run_command("grrrp --sound --seed 4 -o growl.wav", has_terminal: true).exit_code == 0
    expect read_file_bytes("growl.wav") == soundtrack.render(spelling.read("grrrp"), 4)
  })
}

// --- Saving ---

test "a full disk leaves the old picture, and says so" with scenarios {
  with_tool(() => {
    write_file("o.ppm", "the old one")
    main_host().edit_disk(disk => { disk.free_bytes = 1_000_000 })
    expect run_command("o -o o.ppm")
      == CommandResult { exit_code: 1, stderr: "growl: \"o.ppm\": the disk is full\n" }

    expect read_file("o.ppm") == "the old one"
  })
}

test "a full disk leaves the old sound, and says so" with scenarios {
  with_tool(() => {
    write_file("o.wav", "the old one")
    main_host().edit_disk(disk => { disk.free_bytes = 100_000 })
    expect run_command("o --sound -o o.wav")
      == CommandResult { exit_code: 1, stderr: "growl: \"o.wav\": the disk is full\n" }

    expect read_file("o.wav") == "the old one"
  })
}

// The list is saved by the same line as the sheet, and is quick enough to make for every fault.
test "a kill or a power loss leaves the old file or the new one" with scenarios {
  with_tool(() => {
    write_file("out", "the old one")
    check_all_or_nothing("grrrp --parts -o out")
  })
}

// --- Refusals ---

test "an empty spelling is refused" with scenarios {
  with_tool(() => {
    refused = run_command("''")
    expect refused.exit_code == 2 and refused.stdout == ""
    expect refused.stderr.contains("needs at least one letter")
  })
}

test "a seed past 64 bits is refused" with scenarios {
  with_tool(() => expect_refusal("grrrp --seed 18446744073709551616 --parts", "out", "seed"))
}

test "it makes only one thing at a time" with scenarios {
  options = each("--cues --parts", "--sound --cues", "--sound --parts", "--sound --cues --parts")
  with_tool(() => {
    expect_refusal("grrrp {options}", "out", "only one of")
    printed = run_command("grrrp {options}")
    expect printed.exit_code == 2 and printed.stdout == ""
  })
}

test "a name that promises another kind of file is refused, with the option at fault"
    with scenarios {
  (option, out, words) = each(
    ("", "growl.wav", "add --sound"),
    ("", "growl.WAV", "add --sound"),
    ("--cues", ".Wav", "--sound in place of --cues"),
    ("--parts", "a.ppm.wav", "--sound in place of --parts"),
    ("--sound", "sheet.PPM", "leave out --sound"),
    ("--cues", "sheet.pPm", "leave out --cues"),
    ("--parts", "sheet.ppm", "leave out --parts"),
  )

  with_tool(() => expect_refusal("grrrp {option}", out, words))
}

test "the sheet isn't saved as a .png, or the sound as an .mp3" with scenarios {
  with_tool(() => {
    expect_refusal("grrrp", "growl.png", ".ppm")
    expect_refusal("grrrp --sound", "growl.MP3", ".wav")
  })
}

test "whatever is made, a name for a format that it never writes is refused, with the ending to use"
    with scenarios {
  (option, ending) =
    each(("", ".ppm"), ("--sound", ".wav"), ("--cues", ".txt"), ("--parts", ".txt"))
  with_tool(() => {
    for format in "svg png jpg jpeg gif webp bmp pdf mp3 ogg flac m4a mp4".words() {
      loud = format.upper_ascii()
      for out in ["growl.{format}", ".{loud}", "growl{ending}.{loud[..1]}{format[1..]}"] {
        expect_refusal("o {option}", out, ending)
      }
    }
  })
}

test "only the end of a name counts" with scenarios {
  arguments = each(
    "--sound -o O.WAV",
    "--sound -o o.ppm.1",
    "--cues -o o.wav.txt",
    "--parts -o wav",
    "--cues -o o.png.txt",
    "--parts -o png",
    "--parts -o o.apng",
  )

  with_tool(() => { expect run_command("o {arguments}") == CommandResult {} })
}

test "a terminal isn't given the sound, even by name" with scenarios {
  out = each("", "-o /dev/stdout", "-o /dev/fd/2", "-o /dev/tty", "-o /dev/pts/0")
  with_tool(() => {
    refused = run_command("o --sound {out}", has_terminal: true)
    expect refused.exit_code == 2 and not refused.stdout.contains("RIFF")
    expect (refused.stdout + refused.stderr).contains("--out FILE.wav")
  })
}

test "by any of its usual names, a terminal is given only text" with scenarios {
  product = each(Product.all)
  out = each("/dev/stdout", "/dev/fd/1", "/dev/stderr", "/dev/fd/2", "/dev/tty", "/dev/pts/0")
  asked = if product == :sheet { "a" } else { "a --{product}" }
  with_tool(() => {
    named = run_command("{asked} --out {out}", has_terminal: true)
    if product is :cues | :parts {
      expect named.exit_code != 2
    } else {
      expect named.exit_code == 2
      expect named == run_command(asked, has_terminal: true)
    }
  })
}

test "the sound is refused past 1000 letters, and the cues aren't" with scenarios {
  with_tool(() => {
    expect_refusal("r".repeat(1001) + " --sound", "long.wav", "1000")
    expect run_command("r".repeat(1001) + " --cues").exit_code == 0
  })
}

test "a false name is refused first, then a terminal, and then too many letters" with scenarios {
  (options, reason) = each(
    ("-o /dev/pts/0.wav", "--out names a .wav file, so add --sound"),
    ("--cues -o growl.wav", "--out names a .wav file, which needs --sound in place of --cues"),
    (
      "--sound -o /dev/pts/0.ppm",
      "--out names a .ppm file, so leave out --sound, or choose another name",
    ),
    ("--sound -o long.mp3", "--out names another kind of file, so end it in .wav for the sound"),
    ("-o /dev/pts/0", "a terminal can't show the sheet, so add --out FILE.ppm"),
    ("--sound -o /dev/pts/0", "a terminal can't play the sound, so use --out FILE.wav"),
    ("--sound -o long.wav", "--sound takes up to 1000 letters, and this has 1001"),
  )

  with_tool(() => {
    expect run_command("r".repeat(1001) + " {options}")
      == CommandResult { exit_code: 2, stderr: "growl: {reason}\n" }
  })
}
