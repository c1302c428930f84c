// A shirt, as it is on the press and as it comes off.

import ./ink { Color, Film, Layer }
import ./inspection { Verdict, error_of_spec, inspect, intended_at }
import ./picture { color_at_spec, paint }
import ./setup { Setup }

// A shirt that's still on its board. Its layers are in order from the fabric up.
pub data Workpiece { number: Int, fabric: Color, layers: List<Layer> = [] }

// Ink that one screen picked up from earlier shirts, and left on this one.
pub data Smudge {
  // The station of the screen that left it.
  left_by: Size,
  // The station of the screen whose ink it is.
  printed_by: Size,
  // How thick it is at each pixel. Later ink may cover it.
  film: List<Film>,
}

pub data Shirt {
  // Shirts are numbered from 0, in the order that they were loaded.
  number: Int,
  // How it looks, row by row from the top left.
  pixels: List<Color>,
  // In order from the fabric up.
  smudges: List<Smudge>,
  // Whether all the ink on it is dry.
  is_dry: Bool,
  verdict: Verdict,
}

spec fn is_stray(layer: Layer) -> Bool {
  layer.left_by != layer.printed_by and any film in layer.film { film > 0 }
}

// These are the smudges in those layers, once each, in order and under the same names.
spec fn are_smudges_in(smudges: [Smudge], layers: [Layer]) -> Bool {
  strays = layers.filter(layer => is_stray(layer))
  smudges.size == strays.size and every at, layer in strays {
    smudges[at].left_by == layer.left_by
      and smudges[at].printed_by == layer.printed_by
      and smudges[at].film == layer.film
  }
}

spec fn is_bare(layers: [Layer], at: Int) -> Bool {
  every layer in layers { at < layer.film.size and layer.film[at] == 0 }
}

spec fn is_wet(layer: Layer) -> Bool {
  layer.heat < 1000 * layer.ink.heat_to_dry and any film in layer.film { film > 0 }
}

// It has the workpiece's number, smudges and dryness, and shows plain fabric wherever that has no
// ink.
pub spec fn Shirt.shows(self, piece: Workpiece) -> Bool {
  @number == piece.number
    and are_smudges_in(@smudges, piece.layers)
    and @is_dry == every layer in piece.layers { not is_wet(layer) }
    and every at in 0..@pixels.size {
      if is_bare(piece.layers, at) { @pixels[at] == piece.fabric }
    }
}

// Its picture is that of the workpiece's layers, and so is its verdict.
pub spec fn Shirt.is_judged_fairly(self, piece: Workpiece, setup: Setup) -> Bool {
  opaque

  @verdict.is_fair(setup, piece.fabric, piece.layers) and every at in 0..@pixels.size {
    @pixels[at] == color_at_spec(piece.fabric, piece.layers, at, none)
  }
}

// **Blame has evidence.** A screen that it blames left one of its smudges, on one of its flaws.
pub spec fn Shirt.has_evidence(self, fabric: Color, setup: Setup) -> Bool {
  opaque

  blamed = @verdict.blames else return true
  standard = setup.standard else return false
  any smudge in @smudges {
    smudge.left_by == blamed and any at, film in smudge.film {
      film > 0
        and at < @pixels.size
        and error_of_spec(@pixels[at], intended_at(setup.stations, fabric, at)) > standard.tolerance
    }
  }
}

pub fn Workpiece.finish(take self, setup: Setup) -> Shirt {
  proved require setup.is_valid()
  proved require every layer in @layers {
    layer.film.size == setup.width * setup.height and layer.left_by < setup.stations.size
  }

  claim result.shows(old self) and result.pixels.size == setup.width * setup.height
  claim result.is_judged_fairly(old self, setup)
  claim result.has_evidence((old self).fabric, setup)
  claim if result.verdict.blames is some(station) { station < setup.stations.size }
  claim if setup.standard is none {
    not result.verdict.is_reject and result.verdict.blames is none
  }

  var pixels = List.filled(setup.pixel_count(), @fabric)
  for layer in @layers { paint(edit pixels, layer) }

  is_dry = @layers.all(layer => layer.is_dry() or not layer.has_ink())
  verdict = inspect(setup, @fabric, @layers, pixels)
  Shirt { number: @number, pixels, smudges: smudges_in(take @layers), is_dry, verdict }
}

fn smudges_in(take layers: List<Layer>) -> List<Smudge> {
  claim are_smudges_in(result, old layers)

  var smudges = List<Smudge>()
  for layer in take layers {
    if layer.is_smudge() and layer.has_ink() {
      smudges.push(Smudge {
        left_by: layer.left_by,
        printed_by: layer.printed_by,
        film: layer.film,
      })
    }
  }

  smudges
}
