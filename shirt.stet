// A shirt, as it is on the press and as it comes off.

import ./ink { Color, Film, Ink, Layer, full_coat }

// A shirt that's still on its board. Its layers are in order from the fabric up.
pub data Workpiece { number: Int, fabric: Color, layers: List<Layer> = [] }

pub data Shirt {
  // Shirts are numbered from 0, in the order that they were loaded.
  number: Int,
  // How it looks, row by row from the top left.
  pixels: List<Color>,
  // Whether all the ink on it is dry.
  is_dry: Bool,
}

pub fn Workpiece.finish(take self, pixel_count: Size) -> Shirt {
  var pixels = List.filled(pixel_count, @fabric)
  for layer in @layers { paint(edit pixels, layer) }
  is_dry = @layers.all(layer => layer.is_dry() or not layer.has_ink())
  Shirt { number: @number, pixels, is_dry }
}

fn paint(edit pixels: [Color], layer: Layer) {
  require layer.film.size == pixels.size

  for at, film in layer.film {
    if film > 0 { pixels[at] = seen_through(layer.ink, film, pixels[at]) }
  }
}

// Returns the color of a film of ink that lies over `beneath`.
fn seen_through(ink: Ink, film: Film, beneath: Color) -> Color {
  whole = 100 * full_coat
  hidden = Int(ink.opacity) * film
  Color {
    red: mix(beneath.red, ink.color.red, hidden, whole),
    green: mix(beneath.green, ink.color.green, hidden, whole),
    blue: mix(beneath.blue, ink.color.blue, hidden, whole),
  }
}

fn mix(from: u8, to: u8, part: Int, whole: Int) -> u8 {
  u8((from * (whole - part) + to * part + whole / 2) / whole)
}
