#!/bin/sh
# Tries the built program, $PROGRAM. It runs in an empty folder.
set -eu

# Checks that a file is a PPM picture with exactly as many pixels as its header promises.
expect_whole_ppm() {
  [ "$(head -n 1 "$1")" = P6 ]
  size=$(head -n 2 "$1" | tail -n 1)
  [ "$(wc -c < "$1")" -eq $(($(head -n 3 "$1" | wc -c) + ${size% *} * ${size#* } * 3)) ]
}

[ "$("$PROGRAM" grrrp --parts | grep -c ruffle)" = 3 ]

# Two runs agree, whether they print or save, and the seed is 1 unless you choose.
"$PROGRAM" grrrp --seed 1 > printed.ppm
"$PROGRAM" grrrp --out saved.ppm
expect_whole_ppm saved.ppm
cmp printed.ppm saved.ppm

# /dev/stdout takes the sheet when it's a pipe or a file.
"$PROGRAM" grrrp --out /dev/stdout | cmp - saved.ppm
"$PROGRAM" grrrp --out /dev/stdout > named.ppm
cmp named.ppm saved.ppm

# Linux allows one argument up to 128 KB. A growl that long still gets a whole sheet, even with
# every kind of part on every stretch.
longest=$(yes 'grrRRoOwl? abcdefhijkmnpqstuvxyz!.7' | tr -d '\n' | head -c 131000)
"$PROGRAM" "$longest" --out longest.ppm
expect_whole_ppm longest.ppm

# So do a spelling that isn't UTF-8, and one that starts with a dash.
"$PROGRAM" "$(printf 'gr\377p')" --out odd.ppm
expect_whole_ppm odd.ppm
"$PROGRAM" --out dash.ppm -- -grr
expect_whole_ppm dash.ppm

# A sheet that can't be printed gets a message and exit code 1.
if [ -w /dev/full ]; then
  code=0
  "$PROGRAM" grrrp > /dev/full 2> message || code=$?
  [ "$code" = 1 ]
  grep -q '^growl: ' message
fi

# Checks that a file is a WAV exactly as long as the cues for a spelling.
expect_wav_for() {
  ms=$("$PROGRAM" "$2" --cues | awk 'END { print $4 + $5 }')
  [ "$(head -c 4 "$1")" = RIFF ]
  [ "$(wc -c < "$1")" -eq $((44 + ms * 882 / 10)) ]
}

# The sound is the same printed or saved.
"$PROGRAM" grrrp --sound > printed.wav
"$PROGRAM" grrrp --sound --out saved.wav
expect_wav_for saved.wav grrrp
cmp printed.wav saved.wav
"$PROGRAM" grrrp --sound --out /dev/stdout | cmp - saved.wav

# It takes 1000 letters, even where they're more than 1000 bytes, or come with a tab and a
# zero-width space. The cues take any number.
thousand="ö❓$(printf '\t\342\200\213%s' "$longest" | head -c 1002)"
"$PROGRAM" "$thousand" --sound --out thousand.wav
expect_wav_for thousand.wav "$thousand"
"$PROGRAM" "$longest" --cues | grep -q 'growl [0-9]*-131000$'
