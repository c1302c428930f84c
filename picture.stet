// How layers of ink look on fabric.

import ./ink { Color, Film, Ink, Layer, full_coat }

pub fn paint(edit pixels: [Color], layer: Layer) {
  require layer.film.size == pixels.size
  claim every at in 0..pixels.size {
    pixels[at] == overlaid(layer.ink, layer.film[at], (old pixels)[at])
  }

  for at, film in layer.film {
    if film > 0 { pixels[at] = seen_through(layer.ink, film, pixels[at]) }
  }
}

// What to leave out of a picture. `smudges_by` holds a screen's station.
pub type LeftOut = all_smudges | smudges_by(Size)

fn LeftOut.includes(self, layer: Layer) -> Bool {
  match self {
    :all_smudges => layer.is_smudge()
    :smudges_by(station) => layer.is_smudge() and layer.left_by == station
  }
}

// Returns how one pixel of these layers would look without those smudges.
pub fn color_at(fabric: Color, layers: [Layer], at: Size, left_out: LeftOut) -> Color {
  proved require every layer in layers { at < layer.film.size }
  claim result == color_at_spec(fabric, layers, at, left_out)

  var color = fabric
  for done, layer in layers {
    invariant color == color_at_spec(fabric, layers[..done], at, left_out)

    film = layer.film[at]
    if film > 0 and not left_out.includes(layer) { color = seen_through(layer.ink, film, color) }
  }

  color
}

// How one pixel of these layers looks, without any smudges that are left out.
pub spec fn color_at_spec(fabric: Color, layers: [Layer], at: Int, left_out: LeftOut?) -> Color {
  claim if every layer in layers { (layer.film.get(at) else 0) == 0 } { result == fabric }

  top = layers.last() else return fabric
  beneath = color_at_spec(fabric, layers[..layers.size - 1], at, left_out)
  is_left_out = top.left_by != top.printed_by
    and (left_out == :all_smudges or left_out == :smudges_by(top.left_by))
  if is_left_out { beneath } else { overlaid(top.ink, top.film.get(at) else 0, beneath) }
}

pub spec fn overlaid(ink: Ink, film: Film, beneath: Color) -> Color {
  opaque

  claim if film == 0 { result == beneath }

  if film == 0 { beneath } else { seen_through(ink, film, beneath) }
}

// Returns the color of a film of ink that lies over `beneath`. The first of a coat hides the most:
// a fifth of one hides about half as much as all of it.
fn seen_through(ink: Ink, film: Film, beneath: Color) -> Color {
  missing = full_coat - Int(film)
  hidden = ink.opacity * (full_coat - missing * missing * missing / (full_coat * full_coat))
  Color {
    red: mix(beneath.red, ink.color.red, hidden),
    green: mix(beneath.green, ink.color.green, hidden),
    blue: mix(beneath.blue, ink.color.blue, hidden),
  }
}

const whole = 100 * full_coat

fn mix(from: u8, to: u8, part: Int) -> u8 {
  require 0 <= part <= whole

  u8((from * (whole - part) + to * part + whole / 2) / whole)
}
