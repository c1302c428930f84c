RYBW...: 55 good shirts from 180 blanks, and 86 good shirts an hour
  the blue screen is blamed most often, by 61 of 125 rejects
  the white screen first needs cleaning after 8 shirts
  stops: 26 to clean, 0 to cool
WYRB...: 120 good shirts from 173 blanks, and 243 good shirts an hour
  the blue screen is blamed most often, by 48 of 53 rejects
  the blue screen first needs cleaning after 15 shirts
  stops: 15 to clean, 0 to cool
RhYhBhW: 120 good shirts from 120 blanks, and 262 good shirts an hour
  no screen is blamed
  the boards first need cooling after 31 shirts
  stops: 0 to clean, 5 to cool
BYRhW..: 120 good shirts from 120 blanks, and 567 good shirts an hour
  no screen is blamed
  stops: 0 to clean, 0 to cool
