// Judges a shirt against the press's standard.

import ./ink { Color, Layer }
import ./picture { color_without, paint }
import ./setup { Setup, Standard }

// With no standard, every shirt is good, and has no flaws.
pub data Verdict {
  // How many of its pixels have an error above the tolerance.
  flaws: Size,
  // Whether that's more than the standard allows.
  is_reject: Bool,
  // The station of the screen to blame. There's none for a good shirt, or for a reject that would
  // still be one without its smudges. Otherwise it's one that left a smudge on a flaw: the one
  // without whose smudges the flaws would have the least error in total, or in a tie, the latest.
  blames: Size?,
}

// Judges a shirt that has these layers, and looks like `pixels`.
pub fn inspect(setup: Setup, fabric: Color, layers: [Layer], pixels: [Color]) -> Verdict {
  proved require setup.is_valid(), pixels.size == setup.width * setup.height
  proved require every layer in layers { layer.film.size == pixels.size }

  standard = setup.standard else return Verdict { flaws: 0, is_reject: false, blames: none }
  intended = intended_print(setup, fabric)
  flaws = flaws_in(pixels, intended, standard)
  is_reject = flaws.size > standard.flaws_allowed
  blames: Size? = if is_reject and passes_without_smudges(fabric, layers, intended, standard) {
    screen_to_blame(setup.stations.size, fabric, layers, intended, flaws)
  } else {
    none
  }

  Verdict { flaws: flaws.size, is_reject, blames }
}

// If it doesn't, its ink was lifted too thin, and cleaning won't help. This looks at every pixel,
// since a smudge may be hiding a flaw.
fn passes_without_smudges(
  fabric: Color,
  layers: [Layer],
  intended: [Color],
  standard: Standard,
) -> Bool {
  proved require every layer in layers { layer.film.size == intended.size }

  pixels = List.filled_by(intended.size, at => color_without(:all, fabric, layers, at))
  flaws_in(pixels, intended, standard).size <= standard.flaws_allowed
}

fn screen_to_blame(
  stations: Size,
  fabric: Color,
  layers: [Layer],
  intended: [Color],
  flaws: [Size],
) -> Size? {
  proved require every layer in layers { layer.film.size == intended.size }
  proved require every at in flaws { at < intended.size }

  var blamed: Size? = none, least_error: i128 = 0
  for station in 0..stations {
    if not has_smudged(station, layers, flaws) { continue }
    error = error_without(station, fabric, layers, intended, flaws)
    if blamed is none or error <= least_error { (blamed, least_error) = (station, error) }
  }

  blamed
}

// Returns whether this screen left a smudge on one of the flaws, even a smudge that's hidden.
fn has_smudged(station: Size, layers: [Layer], flaws: [Size]) -> Bool {
  proved require every layer in layers {
    every at in flaws { at < layer.film.size }
  }

  layers.any(layer => {
    layer.is_smudge() and layer.left_by == station and flaws.any(at => layer.film[at] > 0)
  })
}

// Returns the total error that the flaws would have without this screen's smudges.
fn error_without(
  station: Size,
  fabric: Color,
  layers: [Layer],
  intended: [Color],
  flaws: [Size],
) -> i128 {
  proved require every layer in layers { layer.film.size == intended.size }
  proved require every at in flaws { at < intended.size }

  var total: i128 = 0
  for at in flaws {
    total += error_of(color_without(:left_by(station), fabric, layers, at), intended[at])
  }

  total
}

// Returns how a shirt would look if each screen printed in turn, and none lifted or smudged any
// ink.
fn intended_print(setup: Setup, fabric: Color) -> List<Color> {
  proved require setup.is_valid()

  var pixels = List.filled(setup.pixel_count(), fabric)
  for at, station in setup.stations {
    if station is :screen(screen) { paint(edit pixels, screen.print(at)) }
  }

  pixels
}

// Returns the pixels that are flaws.
fn flaws_in(pixels: [Color], intended: [Color], standard: Standard) -> List<Size> {
  require pixels.size == intended.size

  var flaws = List<Size>()
  for at, color in pixels {
    if error_of(color, intended[at]) > standard.tolerance { flaws.push(at) }
  }

  flaws
}

fn error_of(seen: Color, intended: Color) -> u8 {
  red = distance(seen.red, intended.red)
  green = distance(seen.green, intended.green)
  blue = distance(seen.blue, intended.blue)
  max(red, max(green, blue))
}

fn distance(a: u8, b: u8) -> u8 { max(a, b) - min(a, b) }
