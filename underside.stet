// The underside of a screen, which picks up wet ink and leaves it on later shirts.

import ./ink { Film, Ink, Layer, Percent, full_coat, ink_from, ink_from_at }

type Trace { ink: Ink, film: List<Film> }

pub type Underside {
  // traces[i] is what it carries of the ink that was printed at station i.
  traces: List<Trace?> = [],
}

// How much it carries of the ink that came through the stencil at `source`.
pub spec fn Underside.carried(self, source: Int) -> Int {
  if 0 <= source < @traces.size and @traces[source] is some(trace) { trace.film.sum() } else { 0 }
}

// The same, at one pixel.
pub spec fn Underside.carried_at(self, source: Int, at: Int) -> Int {
  if @traces.get(source) is some(some(trace)) { trace.film.get(at) else 0 } else { 0 }
}

// The ink that it has filed under the station `source`.
pub spec fn Underside.filed_ink(self, source: Int) -> Ink? {
  if 0 <= source < @traces.size and @traces[source] is some(trace) { trace.ink } else { none }
}

pub spec fn Underside.has_size(self, pixels: Int) -> Bool {
  every slot in @traces {
    if slot is some(trace) { trace.film.size == pixels }
  }
}

// It has filed nothing new, apart from these layers' inks under their own stations.
pub spec fn Underside.has_inks_of(self, before: Underside, layers: [Layer]) -> Bool {
  every source: Int {
    @filed_ink(source) == before.filed_ink(source) or any layer in layers {
      layer.printed_by == source and @filed_ink(source) == layer.ink
    }
  }
}

// At most its amounts have changed.
spec fn Underside.has_files_of(self, before: Underside) -> Bool {
  @traces.size == before.traces.size and every at in 0..@traces.size {
    if before.traces[at] is some(was) {
      @traces[at] is some(now) and now.ink == was.ink and now.film.size == was.film.size
    } else {
      @traces[at] is none
    }
  }
}

// At every pixel, it carries at least as much of this layer's ink as the layer has.
pub spec fn Underside.could_leave(self, layer: Layer) -> Bool {
  layer.printed_by < @traces.size
    and @traces[layer.printed_by] is some(trace)
    and trace.ink == layer.ink
    and trace.film.size == layer.film.size
    and every at in 0..layer.film.size { layer.film[at] <= trace.film[at] }
}

pub fn Underside.new() -> Underside {
  claim every source: Int {
    result.carried(source) == 0 and result.filed_ink(source) is none
  }

  Underside {}
}

pub spec fn Underside.total_spec(self) -> Int {
  @traces.sum(slot => if slot is some(trace) { trace.film.sum() } else { 0 })
}

// Returns the ink that it carries, added up over every pixel.
pub fn Underside.total(self) -> i128 {
  claim result == @total_spec()

  var total: i128 = 0
  for slot in @traces {
    if slot is some(trace) { total += trace.film.sum(film => Int(film)) }
  }

  total
}

// Presses on a shirt's layers from the top down. `reach` says how deep it gets at each pixel, so
// thick ink shields what's beneath it, whether it's wet or dry.
pub fn Underside.pick_up(edit self, edit layers: [Layer], take reach: List<Film>, is_hot: Bool) {
  proved require @has_size(reach.size), every layer in layers { layer.film.size == reach.size }
  claim @has_size(reach.size) and @has_inks_of(old self, old layers)
  claim every at in 0..layers.size { layers[at].is_what_remains_of((old layers)[at]) }
  claim every at in 0..layers.size {
    every pixel in 0..reach.size {
      if reach[pixel] == 0 { layers[at].film[pixel] == (old layers)[at].film[pixel] }
    }
  }

  claim every source: Int {
    every pixel in 0..reach.size {
      ink_from_at(layers, source, pixel) + @carried_at(source, pixel)
        == ink_from_at(old layers, source, pixel) + (old self).carried_at(source, pixel)
    }
  }

  claim every source: Int {
    ink_from(layers, source) + @carried(source)
      == ink_from(old layers, source) + (old self).carried(source)
  }

  for at in reverse 0..layers.size {
    edit layer = layers[at]
    if layer.is_dry() {
      use_up(edit reach, layer.film)
    } else {
      @lift_from(edit layer, edit reach, is_hot)
    }
  }
}

fn Underside.lift_from(edit self, edit layer: Layer, edit reach: [Film], is_hot: Bool) {
  proved require @has_size(reach.size), layer.film.size == reach.size
  claim @has_size(reach.size) and @has_inks_of(old self, [old layer])
  claim layer.is_what_remains_of(old layer)

  // It lifts the layer's share of what it touches, as far as it has room.
  claim every at, film in (old layer).film {
    share = min(film, (old reach)[at]) * (old layer).grip_spec(is_hot) / 100
    layer.film[at] == film - min(share, full_coat - (old self).carried_at(layer.printed_by, at))
  }

  // The amount above is 0 where there's no reach. This carries that on to the layers beneath, for
  // the proof that `pick_up` lifts nothing there.
  claim every at in 0..reach.size {
    if (old reach)[at] == 0 { reach[at] == 0 }
  }

  claim every source: Int {
    every at in 0..reach.size {
      @carried_at(source, at) - (old self).carried_at(source, at)
        == if source == layer.printed_by { (old layer).film[at] - layer.film[at] } else { 0 }
    }
  }

  claim every source: Int {
    @carried(source) - (old self).carried(source)
      == if source == layer.printed_by { (old layer).film.sum() - layer.film.sum() } else { 0 }
  }

  @traces.grow_to(layer.printed_by + 1, none)
  edit slot = @traces[layer.printed_by]
  if slot is none {
    slot = Trace { ink: layer.ink, film: List.filled(layer.film.size, Film(0)) }
  }

  if edit slot is some(trace) {
    lift(edit layer.film, edit trace.film, edit reach, layer.grip(is_hot))
  }
}

fn lift(edit film: [Film], edit trace: [Film], edit reach: [Film], grip: Percent) {
  require trace.size == film.size, reach.size == film.size
  claim every at in 0..film.size { film[at] <= (old film)[at] }
  claim every at in 0..film.size { film[at] + trace[at] == (old film)[at] + (old trace)[at] }
  claim film.sum() + trace.sum() == (old film).sum() + (old trace).sum()

  for at in 0..film.size {
    touched = min(film[at], reach[at])
    lifted = min(share_of(touched, grip), full_coat - trace[at])
    reach[at] -= touched
    film[at] -= lifted
    trace[at] += lifted
  }
}

fn use_up(edit reach: [Film], film: [Film]) {
  require reach.size == film.size
  claim every at in 0..reach.size { reach[at] <= (old reach)[at] }

  for at in 0..reach.size { reach[at] -= min(reach[at], film[at]) }
}

// Gives up a share of each trace, as smudges in the name of the screen at `station`.
pub fn Underside.release(edit self, station: Size, share: Percent) -> List<Layer> {
  claim @has_files_of(old self)
  claim every source: Int {
    every at: Int {
      ink_from_at(result, source, at) + @carried_at(source, at) == (old self).carried_at(source, at)
    }
  }

  claim every smudge in result {
    smudge.left_by == station and smudge.heat == 0 and (old self).could_leave(smudge)
  }

  claim every source: Int {
    ink_from(result, source) + @carried(source) == (old self).carried(source)
  }

  var smudges = List<Layer>()
  for printed_by in 0..@traces.size {
    edit trace = @traces[printed_by] else continue
    film = split_off(edit trace.film, share)
    smudge = Layer { ink: trace.ink, printed_by, left_by: station, film }
    if smudge.has_ink() { smudges.push(smudge) }
  }

  smudges
}

fn split_off(edit trace: [Film], share: Percent) -> List<Film> {
  claim result.size == trace.size
  claim every at in 0..trace.size { result[at] + trace[at] == (old trace)[at] }
  claim result.sum() + trace.sum() == (old trace).sum()

  var part = List.filled(trace.size, Film(0))
  for at in 0..trace.size {
    part[at] = share_of(trace[at], share)
    trace[at] -= part[at]
  }

  part
}

// Drags a share of each trace down the picture, as the squeegee does. So a smudge grows into a
// streak as the run goes on. The share is the screen's `smear`. The distance is the setup's `drag`,
// in pixels counted row by row.
pub fn Underside.drag_traces(edit self, distance: Size, share: Percent) {
  claim @has_files_of(old self)
  claim every source: Int { @carried(source) == (old self).carried(source) }
  claim every source: Int {
    every at: Size {
      @carried_at(source, at)
        <= (old self).carried_at(source, at)
          + if share > 0 { (old self).carried_at(source, at - distance) } else { 0 }
    }
  }

  // Ink that would be dragged out of the picture stays where it is.
  claim every source: Int {
    every at: Size {
      if @traces.get(source) is some(some(trace)) and at + distance >= trace.film.size {
        @carried_at(source, at) >= (old self).carried_at(source, at)
      }
    }
  }

  for source, edit slot in @traces {
    invariant every i in source..@traces.size { @traces[i] == (old self).traces[i] }

    if edit slot is some(trace) { drag_trace(edit trace.film, distance, share) }
  }
}

fn drag_trace(edit trace: [Film], distance: Size, share: Percent) {
  claim trace.sum() == (old trace).sum()
  claim every at in 0..trace.size {
    trace[at]
      <= (old trace)[at] + if share > 0 and at >= distance { (old trace)[at - distance] } else { 0 }
  }

  claim every at in 0..trace.size {
    if at + distance >= trace.size { trace[at] >= (old trace)[at] }
  }

  // It starts at the bottom, so that no ink moves twice in one stroke.
  for to in reverse distance..trace.size {
    invariant every at in 0..trace.size {
      from_above = if share > 0 and at >= max(to, distance) {
        (old trace)[at - distance]
      } else {
        0
      }

      trace[at] <= (old trace)[at] + from_above
    }

    moved = min(share_of(trace[to - distance], share), full_coat - trace[to])
    trace[to - distance] -= moved
    trace[to] += moved
  }
}

fn share_of(film: Film, share: Percent) -> Film { Film(u32(film) * share / 100) }
