// What one screen does to a shirt.

import ./ink { Film, Ink, Layer, Percent, full_coat }

pub data Screen {
  ink: Ink,
  // One byte for each pixel, row by row from the top left. 0 is closed mesh, and 255 is fully open.
  stencil: List<u8>,
  // How much of a full coat goes through open mesh.
  coat: Percent,
  stroke_ms: u32,
}

const fully_open = 255

// Prints on a shirt. Its layers are in order from the fabric up.
pub fn Screen.stroke(self, station: Size, edit layers: List<Layer>) { layers.push(@print(station)) }

fn Screen.print(self, station: Size) -> Layer {
  film = @stencil.map(opening => film_through(opening, @coat))
  Layer { ink: @ink, printed_by: station, film }
}

fn film_through(opening: u8, coat: Percent) -> Film {
  Film(full_coat / 100 * Int(coat) * opening / fully_open)
}
