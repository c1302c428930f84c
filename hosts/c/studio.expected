RYBW...: 401 shirts an hour, and 119 of 120 smudged
  the worst smudge is red ink, left by the blue screen
  the white screen first needs cleaning after 14 shirts
  stops: 7 to clean, 0 to cool
WYRB...: 567 shirts an hour, and 119 of 120 smudged
  the worst smudge is red ink, left by the blue screen
  stops: 0 to clean, 0 to cool
RhYhBhW: 262 shirts an hour, and 0 of 120 smudged
  the boards first need cooling after 31 shirts
  stops: 0 to clean, 5 to cool
