// Judges a shirt against the press's standard.

import ./ink { Color }
import ./picture { paint }
import ./setup { Setup, Standard }

// With no standard, every shirt is good, and has no flaws.
pub data Verdict {
  // How many of its pixels have an error above the tolerance.
  flaws: Size,
  // Whether that's more than the standard allows.
  is_reject: Bool,
}

// Judges a shirt that looks like `pixels`.
pub fn inspect(setup: Setup, fabric: Color, pixels: [Color]) -> Verdict {
  proved require setup.is_valid(), pixels.size == setup.width * setup.height

  standard = setup.standard else return Verdict { flaws: 0, is_reject: false }
  flaws = flaws_in(pixels, intended_print(setup, fabric), standard)
  Verdict { flaws: flaws.size, is_reject: flaws.size > standard.flaws_allowed }
}

// Returns how a shirt would look if each screen printed in turn, and none lifted or smudged any
// ink.
fn intended_print(setup: Setup, fabric: Color) -> List<Color> {
  proved require setup.is_valid()

  var pixels = List.filled(setup.pixel_count(), fabric)
  for at, station in setup.stations {
    if station is :screen(screen) { paint(edit pixels, screen.print(at)) }
  }

  pixels
}

// Returns the pixels that are flaws.
fn flaws_in(pixels: [Color], intended: [Color], standard: Standard) -> List<Size> {
  require pixels.size == intended.size

  var flaws = List<Size>()
  for at, color in pixels {
    if error_of(color, intended[at]) > standard.tolerance { flaws.push(at) }
  }

  flaws
}

fn error_of(seen: Color, intended: Color) -> u8 {
  red = distance(seen.red, intended.red)
  green = distance(seen.green, intended.green)
  blue = distance(seen.blue, intended.blue)
  max(red, max(green, blue))
}

fn distance(a: u8, b: u8) -> u8 { max(a, b) - min(a, b) }
