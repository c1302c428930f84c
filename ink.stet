// Inks, and the layers that they make on a shirt.

pub data Color { red: u8, green: u8, blue: u8 }

pub type Percent = u8 where it <= 100

export const full_coat = 10_000

// How thick the ink is at one pixel, in ten-thousandths of a full coat.
pub type Film = u16 where it <= full_coat

pub data Ink {
  color: Color,
  // How much of what's beneath it a full coat hides.
  opacity: Percent,
}

pub data Layer {
  ink: Ink,
  // The station of the screen whose stencil this ink came through.
  printed_by: Size,
  film: List<Film>,
}
