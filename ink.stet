// Inks, and the layers that they make on a shirt.

import ./heat { Celsius, Heater }

pub data Color { red: u8, green: u8, blue: u8 }

pub type Percent = u8 where it <= 100

export const full_coat = 10_000

// How thick the ink is at one pixel, in ten-thousandths of a full coat.
pub type Film = u16 where it <= full_coat

pub type DegreeSeconds = u32 where it >= 1

pub data Ink {
  color: Color,
  // How much of what's beneath it a full coat hides.
  opacity: Percent,
  // How much of it sticks to a screen that touches it while it's fully wet.
  tack: Percent,
  // A heater only dries it by the degrees that it has over this.
  dries_above: Celsius,
  // Those degrees times their seconds. An ink that dries above 100 and needs 240 is dry after four
  // seconds at 160.
  heat_to_dry: DegreeSeconds,
  // How much more of it sticks, up to 100 in all, if the shirt's board was too hot as the turn
  // began. This doesn't fall as the ink dries, but dry ink never sticks.
  hot_tack: Percent = 0,
}

pub data Layer {
  ink: Ink,
  // The station of the screen whose stencil this ink came through.
  printed_by: Size,
  // The station of the screen that put it on this shirt. For a smudge, that's a later one.
  left_by: Size,
  film: List<Film>,
  // The heat that it has had so far, in degree-milliseconds.
  heat: Size = 0,
}

fn Ink.full_heat(self) -> Size { Int(@heat_to_dry) * 1000 }

pub fn Layer.is_dry(self) -> Bool { @heat >= @ink.full_heat() }

pub fn Layer.is_smudge(self) -> Bool { @left_by != @printed_by }

// Returns how much of it sticks to a screen now. That falls steadily as it dries, and a hot stroke
// adds to it until it's dry.
pub fn Layer.grip(self, is_hot: Bool) -> Percent {
  claim result == @grip_spec(is_hot)

  if @is_dry() { return 0 }
  share = (@ink.tack * (@ink.full_heat() - @heat)).ceil_div(@ink.full_heat())
  Percent(if is_hot { min(share + @ink.hot_tack, 100) } else { share })
}

pub fn Layer.has_ink(self) -> Bool { @film.any(film => film > 0) }

pub fn dry(edit layers: [Layer], heater: Heater) {
  claim every at in 0..layers.size { layers[at].is_heated_from((old layers)[at], heater) }

  for edit layer in layers { layer.dry_under(heater) }
}

fn Layer.dry_under(edit self, heater: Heater) {
  degrees = Int(heater.celsius) - @ink.dries_above
  if degrees > 0 and not @is_dry() { @heat += degrees * heater.on_ms }
}

// How much ink these layers have that came through the stencil at `source`.
pub spec fn ink_from(layers: [Layer], source: Int) -> Int {
  layers.sum(layer => if layer.printed_by == source { layer.film.sum() } else { 0 })
}

// The same, at one pixel.
pub spec fn ink_from_at(layers: [Layer], source: Int, at: Int) -> Int {
  layers.sum(layer => if layer.printed_by == source { layer.film.get(at) else 0 } else { 0 })
}

// The percentage that a stroke lifts of what it touches of this layer.
pub spec fn Layer.grip_spec(self, is_hot: Bool) -> Int {
  needed = 1000 * @ink.heat_to_dry
  if @heat >= needed { return 0 }
  firm = @ink.tack - @ink.tack * @heat / needed
  min(100, firm + if is_hot { @ink.hot_tack } else { 0 })
}

// A screen may have taken some of this layer, but only if it was wet, and has changed nothing else.
pub spec fn Layer.is_what_remains_of(self, before: Layer) -> Bool {
  @ink == before.ink
    and @printed_by == before.printed_by
    and @left_by == before.left_by
    and @heat == before.heat
    and @film.size == before.film.size
    and every at in 0..@film.size { @film[at] <= before.film[at] }
    and (before.heat < 1000 * before.ink.heat_to_dry or @film == before.film)
}

// It has gained the heater's heat, as far as it needed any, and nothing else has changed.
pub spec fn Layer.is_heated_from(self, before: Layer, heater: Heater) -> Bool {
  needed = 1000 * before.ink.heat_to_dry
  given = max(0, heater.celsius - before.ink.dries_above) * heater.on_ms
  min(@heat, needed) == min(before.heat + given, needed) and self == Layer { ..before, heat: @heat }
}
