YRWYB: 98 good shirts from 180 blanks, and 131 good shirts an hour
  the blue screen is blamed most often, by 29 of 82 rejects
  the blue screen first needs cleaning after 8 shirts
  stops: 35 to clean, 0 to cool
RhYhBhWf: 120 good shirts from 120 blanks, and 388 good shirts an hour
  no screen is blamed
  the boards first need cooling after 61 shirts
  stops: 0 to clean, 2 to cool
