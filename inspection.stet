// Judges a shirt against the press's standard.

import ./ink { Color, Film, Layer }
import ./picture { LeftOut, color_at, color_at_spec, overlaid, paint }
import ./setup { Setup, Standard, Station }

// With no standard, every shirt is good, and has no flaws.
pub data Verdict {
  // How many of its pixels have an error above the tolerance.
  flaws: Size,
  // Whether that's more than the standard allows.
  is_reject: Bool,
  // The station of the screen to blame. There's none for a good shirt, or for a reject that would
  // still be one without its smudges. Otherwise it's one that left a smudge on a flaw: the one
  // without whose smudges the flaws would have the least error in total, or in a tie, the latest.
  blames: Size?,
}

// Judges a shirt that has these layers, and looks like `pixels`.
pub fn inspect(setup: Setup, fabric: Color, layers: [Layer], pixels: [Color]) -> Verdict {
  proved require setup.is_valid(), pixels.size == setup.width * setup.height
  proved require every layer in layers {
    layer.film.size == pixels.size and layer.left_by < setup.stations.size
  }

  proved require every at in 0..pixels.size {
    pixels[at] == color_at_spec(fabric, layers, at, none)
  }

  claim result.is_fair(setup, fabric, layers)
  claim if result.blames is some(station) { station < setup.stations.size }

  standard = setup.standard else return Verdict { flaws: 0, is_reject: false, blames: none }
  intended = intended_print(setup, fabric)
  flaws = flaws_in(pixels, intended, standard)
  prove flaws == flaws_without(none, fabric, layers, intended, standard)
  is_reject = flaws.size > standard.flaws_allowed
  blames: Size? = if is_reject and passes_without_smudges(fabric, layers, intended, standard) {
    proof some_flaw_is_smudged(fabric, layers, intended, standard, intended.size)
    screen_to_blame(setup.stations.size, fabric, layers, intended, flaws)
  } else {
    none
  }

  Verdict { flaws: flaws.size, is_reject, blames }
}

// If it doesn't, its ink was lifted too thin, and cleaning won't help. This looks at every pixel,
// since a smudge may be hiding a flaw.
fn passes_without_smudges(
  fabric: Color,
  layers: [Layer],
  intended: [Color],
  standard: Standard,
) -> Bool {
  proved require every layer in layers { layer.film.size == intended.size }
  claim result
    == (flaws_without(:all_smudges, fabric, layers, intended, standard).size
      <= standard.flaws_allowed)

  pixels = List.filled_by(intended.size, at => color_at(fabric, layers, at, :all_smudges))
  flaws_in(pixels, intended, standard).size <= standard.flaws_allowed
}

fn screen_to_blame(
  stations: Size,
  fabric: Color,
  layers: [Layer],
  intended: [Color],
  flaws: [Size],
) -> Size? {
  proved require every layer in layers { layer.film.size == intended.size }
  proved require every at in flaws { at < intended.size }
  claim is_most_to_blame(result, stations, fabric, layers, intended, flaws)

  var blamed: Size? = none, least_error: i128 = 0
  for station in 0..stations {
    // It's the one to blame among the stations so far.
    invariant is_most_to_blame(blamed, station, fabric, layers, intended, flaws)
    invariant if blamed is some(at) {
      least_error == error_without_spec(at, fabric, layers, intended, flaws)
    }

    if not has_smudged(layers, station, flaws) { continue }
    error = error_without(station, fabric, layers, intended, flaws)
    if blamed is none or error <= least_error { (blamed, least_error) = (station, error) }
  }

  blamed
}

// Returns whether this screen left a smudge on one of the flaws, even a smudge that's hidden.
fn has_smudged(layers: [Layer], station: Size, flaws: [Size]) -> Bool {
  proved require every layer in layers {
    every at in flaws { at < layer.film.size }
  }

  claim result == has_smudged_spec(layers, station, flaws)

  layers.any(layer => {
    layer.is_smudge() and layer.left_by == station and flaws.any(at => layer.film[at] > 0)
  })
}

// Returns the total error that the flaws would have without this screen's smudges.
fn error_without(
  station: Size,
  fabric: Color,
  layers: [Layer],
  intended: [Color],
  flaws: [Size],
) -> i128 {
  proved require every layer in layers { layer.film.size == intended.size }
  proved require every at in flaws { at < intended.size }
  claim result == error_without_spec(station, fabric, layers, intended, flaws)

  var total: i128 = 0
  for at in flaws {
    total += error_of(color_at(fabric, layers, at, :smudges_by(station)), intended[at])
  }

  total
}

// Returns how a shirt would look if each screen printed in turn, and none lifted or smudged any
// ink.
fn intended_print(setup: Setup, fabric: Color) -> List<Color> {
  proved require setup.is_valid()
  claim result == intended_print_spec(setup, fabric)

  var pixels = List.filled(setup.pixel_count(), fabric)
  for at, station in setup.stations {
    if station is :screen(screen) { paint(edit pixels, screen.print(at)) }
  }

  pixels
}

// Returns the pixels that are flaws.
fn flaws_in(pixels: [Color], intended: [Color], standard: Standard) -> List<Size> {
  require pixels.size == intended.size
  claim result == range_list(0, pixels.size)
    .filter(at => error_of_spec(pixels[at], intended[at]) > standard.tolerance)

  var flaws = List<Size>()
  for at, color in pixels {
    if error_of(color, intended[at]) > standard.tolerance { flaws.push(at) }
  }

  flaws
}

fn error_of(seen: Color, intended: Color) -> u8 {
  claim result == error_of_spec(seen, intended)

  red = distance(seen.red, intended.red)
  green = distance(seen.green, intended.green)
  blue = distance(seen.blue, intended.blue)
  max(red, max(green, blue))
}

fn distance(a: u8, b: u8) -> u8 { max(a, b) - min(a, b) }

// The rest of this file is the terms that the claims use.

// The verdict is the one that the standard gives to a shirt with these layers.
pub spec fn Verdict.is_fair(self, setup: Setup, fabric: Color, layers: [Layer]) -> Bool {
  standard = setup.standard else return @flaws == 0 and not @is_reject and @blames is none
  intended = intended_print_spec(setup, fabric)
  flaws = flaws_without(none, fabric, layers, intended, standard)
  is_too_thin =
    flaws_without(:all_smudges, fabric, layers, intended, standard).size > standard.flaws_allowed
  @flaws == flaws.size
    and @is_reject == (flaws.size > standard.flaws_allowed)
    and (@blames is not none) == (@is_reject and not is_too_thin)
    and (@blames is none
      or is_most_to_blame(@blames, setup.stations.size, fabric, layers, intended, flaws))
}

// Of the first `stations`, it's the one to blame. It's none if none of them smudged a flaw.
spec fn is_most_to_blame(
  choice: Size?,
  stations: Size,
  fabric: Color,
  layers: [Layer],
  intended: [Color],
  flaws: [Int],
) -> Bool {
  blamed = choice
    else return every other in 0..stations { not has_smudged_spec(layers, other, flaws) }
  least = error_without_spec(blamed, fabric, layers, intended, flaws)
  blamed < stations and has_smudged_spec(layers, blamed, flaws) and every other in 0..stations {
    error = error_without_spec(other, fabric, layers, intended, flaws)
    if has_smudged_spec(layers, other, flaws) {
      error > least or (error == least and other <= blamed)
    }
  }
}

spec fn intended_print_spec(setup: Setup, fabric: Color) -> [Color] {
  range_list(0, setup.width * setup.height).map(at => intended_at(setup.stations, fabric, at))
}

pub spec fn intended_at(stations: [Station], fabric: Color, at: Int) -> Color {
  last = stations.last() else return fabric
  beneath = intended_at(stations[..stations.size - 1], fabric, at)
  :screen(screen) = last else return beneath
  overlaid(screen.ink, Film(100 * screen.coat * (screen.stencil.get(at) else 0) / 255), beneath)
}

pub spec fn error_of_spec(a: Color, b: Color) -> Int {
  opaque

  claim 0 <= result <= 255

  max((Int(a.red) - b.red).abs(), max((Int(a.green) - b.green).abs(), (Int(a.blue) - b.blue).abs()))
}

// The error of one pixel, without any smudges that are left out.
spec fn error_at(
  at: Int,
  left_out: LeftOut?,
  fabric: Color,
  layers: [Layer],
  intended: [Color],
) -> Int {
  error_of_spec(color_at_spec(fabric, layers, at, left_out), intended.get(at) else fabric)
}

spec fn flaws_without(
  left_out: LeftOut?,
  fabric: Color,
  layers: [Layer],
  intended: [Color],
  standard: Standard,
) -> [Int] {
  range_list(0, intended.size)
    .filter(at => error_at(at, left_out, fabric, layers, intended) > standard.tolerance)
}

spec fn has_smudged_spec(layers: [Layer], station: Int, flaws: [Int]) -> Bool {
  any layer in layers {
    layer.left_by == station
      and layer.printed_by != station
      and any at in flaws { (layer.film.get(at) else 0) > 0 }
  }
}

spec fn error_without_spec(
  station: Size,
  fabric: Color,
  layers: [Layer],
  intended: [Color],
  flaws: [Int],
) -> Int {
  flaws.sum(at => error_at(at, :smudges_by(station), fabric, layers, intended))
}

// If leaving the smudges out mends any of the first `pixels`, then one of them lies on a flaw.
proof fn some_flaw_is_smudged(
  fabric: Color,
  layers: [Layer],
  intended: [Color],
  standard: Standard,
  pixels: Size,
) {
  spec flaws = flaws_without(none, fabric, layers, intended, standard)
  spec with_smudges = range_list(0, pixels)
    .count(at => error_at(at, none, fabric, layers, intended) > standard.tolerance)
  spec without_smudges = range_list(0, pixels)
    .count(at => error_at(at, :all_smudges, fabric, layers, intended) > standard.tolerance)

  require pixels <= intended.size

  claim with_smudges <= without_smudges
    or any layer in layers { has_smudged_spec(layers, layer.left_by, flaws) }

  if pixels > 0 {
    some_flaw_is_smudged(fabric, layers, intended, standard, pixels - 1)
    only_smudges_differ(fabric, layers, pixels - 1)
  }
}

proof fn only_smudges_differ(fabric: Color, layers: [Layer], at: Int) {
  claim color_at_spec(fabric, layers, at, none) == color_at_spec(fabric, layers, at, :all_smudges)
    or any layer in layers {
      layer.left_by != layer.printed_by and (layer.film.get(at) else 0) > 0
    }

  if layers.size > 0 { only_smudges_differ(fabric, layers[..layers.size - 1], at) }
}
