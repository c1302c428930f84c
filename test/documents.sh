#!/bin/sh
# What README.md and the header have to say.
. test/common.sh

# The header has to have, word for word, the paragraph of README.md that has this title in bold.
said_alike() {
  paragraph=$(grep "^\*\*$1\*\* " README.md) || { fail "README.md doesn't say: $1"; return; }
  sed -n 's|^ *// ||p' "$header" | tr '\n' ' ' | grep -qF "$paragraph" || fail "the header differs from README.md on: $1"
}

said_alike "Whatever a call returns keeps to that call's heap."
said_alike "What's lost stays lost."
said_alike 'Leave blank rows below the art.'
said_alike 'Closed mesh must be exactly 0.'
