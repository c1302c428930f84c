// What one screen does to a shirt.

import ./ink { Film, Ink, Layer, Percent, full_coat, ink_from }
import ./underside { Underside }

pub data Screen {
  ink: Ink,
  // One byte for each pixel, row by row from the top left. 0 is closed mesh, and 255 is fully open.
  stencil: List<u8>,
  // How much of a full coat goes through open mesh.
  coat: Percent,
  stroke_ms: u32,
  // How much of the ink that it has picked up comes off on each shirt.
  release: Percent,
  // How much of that ink each stroke drags one row down the picture.
  smear: Percent,
  // It needs cleaning once the ink that it carries would be this thick, if it were spread over the
  // whole picture. At 0, any ink at all is too much.
  clean_at: Film,
}

const fully_open = 255

pub fn Screen.needs_cleaning(self, underside: Underside) -> Bool {
  total = underside.total()
  total > 0 and total / @stencil.size >= @clean_at
}

pub spec fn Screen.is_print(self, layer: Layer, station: Int) -> Bool {
  layer.ink == @ink
    and layer.printed_by == station
    and layer.left_by == station
    and layer.film.size == @stencil.size
    and every at in 0..@stencil.size { layer.film[at] == 100 * @coat * @stencil[at] / 255 }
}

// Prints on a shirt. Its layers are in order from the fabric up.
pub fn Screen.stroke(
  self,
  station: Size,
  width: Size,
  edit underside: Underside,
  edit layers: List<Layer>,
) {
  // **Dry ink stays put,** and no layer that was already there gains any ink.
  claim layers.size > (old layers).size
  claim every at in 0..(old layers).size { layers[at].is_what_remains_of((old layers)[at]) }

  // **No ink from nowhere,** and **every smudge is signed.** The new top layer is the stencil's
  // print, and the other new ones are made of what the screen carried before this stroke.
  claim @is_print(layers[layers.size - 1], station)
  claim every at in (old layers).size..layers.size - 1 {
    layers[at].left_by == station and (old underside).could_leave(layers[at])
  }

  // **No ink goes missing.** Between the shirt and the screen, only the print is new.
  claim every source: Int {
    ink_from(layers, source) + underside.carried(source)
      == ink_from(old layers, source)
        + (old underside).carried(source)
        + if source == station { layers[layers.size - 1].film.sum() } else { 0 }
  }

  // This comes first, so that a shirt only gets ink that was picked up from earlier shirts.
  smudges = underside.release(station, @release)
  underside.pick_up(edit layers, @reach())
  underside.smear(width, @smear)
  layers.append(smudges)
  layers.push(@print(station))
}

// Closed mesh touches the top coat of what's on the shirt. Open mesh is full of its own ink, and
// touches nothing.
fn Screen.reach(self) -> List<Film> {
  @stencil.map(opening => film_through(fully_open - opening, 100))
}

fn Screen.print(self, station: Size) -> Layer {
  film = @stencil.map(opening => film_through(opening, @coat))
  Layer { ink: @ink, printed_by: station, left_by: station, film }
}

fn film_through(opening: u8, coat: Percent) -> Film {
  Film(full_coat / 100 * Int(coat) * opening / fully_open)
}
