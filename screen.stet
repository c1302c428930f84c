// What one screen does to a shirt.

import ./ink { Film, Ink, Layer, Percent, full_coat, ink_from, ink_from_at }
import ./underside { Underside }

pub data Screen {
  ink: Ink,
  // One byte for each pixel, row by row from the top left. 0 is closed mesh, and 255 is fully open.
  //
  // **Closed mesh must be exactly 0.** Any other value, even 1, is open, so it prints a faint film
  // and puts its pixel in the design. A faint background in just one stencil makes the whole
  // picture the design. Every screen's `clean_at` is then measured over all of it, so the screens
  // reach that limit late or never, and the forecast can be far too good.
  stencil: List<u8>,
  // How much of a full coat goes through open mesh.
  coat: Percent,
  stroke_ms: u32,
  // How much of the ink that it has picked up comes off on each shirt.
  release: Percent,
  // How much of that ink each stroke moves down the picture, by the setup's `drag`.
  smear: Percent,
  // It needs cleaning once all the ink that it carries would be this thick, if it were spread over
  // the design. That's the pixels at which any of the press's stencils is above 0. At 0, any ink at
  // all is too much.
  clean_at: Film,
}

const fully_open = 255

pub fn Screen.needs_cleaning(
  self,
  underside: Underside,
  design_size: Size,
  is_blamed: Bool,
) -> Bool {
  total = underside.total()
  total > 0 and (is_blamed or total >= i128(@clean_at) * design_size)
}

spec fn Screen.is_print(self, layer: Layer, station: Int) -> Bool {
  layer.ink == @ink
    and layer.printed_by == station
    and layer.left_by == station
    and layer.film.size == @stencil.size
    and every at in 0..@stencil.size { layer.film[at] == 100 * @coat * @stencil[at] / 255 }
}

// What a stroke may do to a shirt's layers, and to the screen's underside.
pub spec fn Screen.is_stroke(
  self,
  station: Int,
  drag_distance: Int,
  before: [Layer],
  after: [Layer],
  underside_before: Underside,
  underside_after: Underside,
) -> Bool {
  if after.size <= before.size { return false }
  top = after[after.size - 1]

  // **Dry ink stays put,** and no layer that was already there gains any ink.
  only_wet_is_lifted = every at in 0..before.size { after[at].is_what_remains_of(before[at]) }

  // **No ink from nowhere,** and **every smudge is signed.** Beneath the stencil's print, each new
  // layer has this screen's name, and is made of what it carried before the stroke.
  smudges_are_its_own = every at in before.size..after.size - 1 {
    after[at].left_by == station and underside_before.could_leave(after[at])
  }

  // Nor do its smudges together have more of an ink, at any pixel, than it carried there.
  smudges = after[before.size..after.size - 1]
  smudges_are_within_its_traces = every source: Int {
    every pixel in 0..@stencil.size {
      ink_from_at(smudges, source, pixel) <= underside_before.carried_at(source, pixel)
    }
  }

  // **No ink goes missing.** Between the shirt and the screen, only the print is new.
  ink_adds_up = every source: Int {
    printed = if source == station { top.film.sum() } else { 0 }
    ink_from(after, source) + underside_after.carried(source)
      == ink_from(before, source) + underside_before.carried(source) + printed
  }

  // The print and the smudges are fully wet when they land.
  new_ink_is_wet = every at in before.size..after.size { after[at].heat == 0 }

  // Fully open mesh lifts nothing.
  only_closed_mesh_lifts = every at in 0..before.size {
    every pixel, opening in @stencil {
      if opening == 255 { after[at].film.get(pixel) == before[at].film.get(pixel) }
    }
  }

  // What it carries at a pixel was there already, was lifted there, or was dragged from the pixel
  // that's the whole drag above it.
  remains = after[..before.size]
  traces_move_only_by_the_drag = every source: Int {
    every pixel in 0..@stencil.size {
      here = gathered(underside_before, before, remains, source, pixel)
      above = gathered(underside_before, before, remains, source, pixel - drag_distance)
      underside_after.carried_at(source, pixel)
        <= here + if @smear > 0 and pixel >= drag_distance { above } else { 0 }
    }
  }

  // Ink with fewer rows than the drag beneath it stays where it is, unless it's left on the shirt.
  lowest_traces_stay = every source: Int {
    every pixel in 0..@stencil.size {
      if pixel + drag_distance >= @stencil.size {
        underside_after.carried_at(source, pixel) + ink_from_at(smudges, source, pixel)
          >= gathered(underside_before, before, remains, source, pixel)
      }
    }
  }

  @is_print(top, station)
    and only_wet_is_lifted
    and smudges_are_its_own
    and smudges_are_within_its_traces
    and ink_adds_up
    and new_ink_is_wet
    and only_closed_mesh_lifts
    and traces_move_only_by_the_drag
    and lowest_traces_stay
}

// What a screen had of one ink at one pixel, plus what the shirt has lost of it there.
spec fn gathered(had: Underside, before: [Layer], remains: [Layer], source: Int, at: Int) -> Int {
  had.carried_at(source, at) + ink_from_at(before, source, at) - ink_from_at(remains, source, at)
}

// Prints on a shirt. Its layers are in order from the fabric up.
pub fn Screen.stroke(
  self,
  station: Size,
  drag_distance: Size,
  is_hot: Bool,
  edit underside: Underside,
  edit layers: List<Layer>,
) {
  proved require underside.has_size(@stencil.size)
  proved require every layer in layers { layer.film.size == @stencil.size }
  claim @is_stroke(station, drag_distance, old layers, layers, old underside, underside)
  claim underside.has_size(@stencil.size) and underside.has_inks_of(old underside, old layers)
  claim before Underside.lift_from(is_hot: is_layer_hot) { is_layer_hot == is_hot }

  // This comes first, so that a shirt only gets ink that was picked up from earlier shirts.
  smudges = underside.release(station, @release)
  underside.pick_up(edit layers, @reach(), is_hot)
  underside.drag_traces(drag_distance, @smear)
  layers.append(smudges)
  layers.push(@print(station))
}

// Closed mesh touches the top coat of what's on the shirt. Open mesh is full of its own ink, and
// touches nothing.
fn Screen.reach(self) -> List<Film> {
  @stencil.map(opening => film_through(fully_open - opening, 100))
}

pub fn Screen.print(self, station: Size) -> Layer {
  film = @stencil.map(opening => film_through(opening, @coat))
  Layer { ink: @ink, printed_by: station, left_by: station, film }
}

fn film_through(opening: u8, coat: Percent) -> Film {
  Film(full_coat / 100 * Int(coat) * opening / fully_open)
}
