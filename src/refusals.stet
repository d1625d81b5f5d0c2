// Why the command won't do as a well-formed command line asks.
import ./product { Product }
import ./soundtrack { max_letters }

// The first reason that applies, if any does. `out` is the name that --out gives.
pub fn reason(product: Product, letter_count: Size, out: Str?) -> LogLine? {
  if out is some(name) and false_promise(product, name) is some(why) { return why }

  if product == :sheet and is_terminal(out) {
    return "a terminal can't show the sheet, so add --out FILE{product.ending}"
  }

  if product == :sound and is_terminal(out) {
    return "a terminal can't play the sound, so use --out FILE{product.ending}"
  }

  if product == :sound and letter_count > max_letters {
    return "--sound takes up to {max_letters} letters, and this has {letter_count}"
  }

  none
}

// The endings of formats that the command never writes.
const foreign_endings = ".svg .png .jpg .jpeg .gif .webp .bmp .pdf .mp3 .ogg .flac .m4a .mp4"

// Why a file's name would promise something that isn't in it, if it would.
fn false_promise(product: Product, name: Str) -> LogLine? {
  lowercase = name.lower_ascii()
  (wav, ppm) = (Product.sound.ending, Product.sheet.ending)
  if lowercase.ends_with(wav) and product != :sound {
    if product == :sheet { return "--out names a {wav} file, so add --sound" }
    return "--out names a {wav} file, which needs --sound in place of --{product}"
  }

  if lowercase.ends_with(ppm) and product != :sheet {
    return "--out names a {ppm} file, so leave out --{product}, or choose another name"
  }

  if foreign_endings.words().any(ending => lowercase.ends_with(ending)) {
    return "--out names another kind of file, so end it in {product.ending} for the {product}"
  }

  none
}

// An open file can't be asked whether it's a terminal, so this goes by the usual names.
fn is_terminal(out: Str?) -> Bool {
  match out {
    none | some("/dev/stdout" | "/dev/fd/1") => Terminal.is_terminal(:output)
    some("/dev/stderr" | "/dev/fd/2") => Terminal.is_terminal(:error)
    some(name) => name.starts_with("/dev/tty") or name.starts_with("/dev/pts/")
  }
}
