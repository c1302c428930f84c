// Ways to give a press the same art in another picture.

import ../../setup { Setup }

// Adds blank rows and columns round every stencil.
pub fn with_margins(
  take setup: Setup,
  above: Size = 0,
  below: Size = 0,
  left: Size = 0,
  right: Size = 0,
) -> Setup {
  art_width = Int(setup.width)
  width = left + art_width + right
  setup.width = u32(width)
  setup.height += u32(above + below)
  for edit station in setup.stations {
    if edit station is :screen(screen) {
      var stencil = List.filled(above * width, u8(0))
      for row in screen.stencil.chunks(art_width) {
        stencil.grow_by(left, 0)
        stencil.extend(row)
        stencil.grow_by(right, 0)
      }

      stencil.grow_by(below * width, 0)
      screen.stencil = stencil
    }
  }

  setup
}

// Makes each pixel of a press n by n, and changes the settings that go with that.
pub fn finer(take setup: Setup, n: u32) -> Setup {
  width = Int(setup.width)
  setup.width *= n
  setup.height *= n
  setup.drag = max(setup.drag, 1) * n
  if edit setup.standard is some(standard) { standard.flaws_allowed *= n * n }
  for edit station in setup.stations {
    if edit station is :screen(screen) {
      screen.stencil = List.filled_by(screen.stencil.size * n * n, at => {
        screen.stencil[at / (width * n) / n * width + at % (width * n) / n]
      })
    }
  }

  setup
}
