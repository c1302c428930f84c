// A shirt, as it is on the press and as it comes off.

pub data Color { red: u8, green: u8, blue: u8 }

pub data Shirt {
  // Shirts are numbered from 0, in the order that they were loaded.
  number: Int,
  fabric: Color,
}
