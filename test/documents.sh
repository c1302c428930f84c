#!/bin/sh
# What README.md and the header have to say, and that README.md's example runs as shown.
. test/common.sh

# The header has to have, word for word, the paragraph of README.md that has this title in bold.
said_alike() {
  paragraph=$(grep "^\*\*$1\*\* " README.md) || { fail "README.md doesn't say: $1"; return; }
  sed -n 's|^ *// ||p' "$header" | tr '\n' ' ' | grep -qF "$paragraph" || fail "the header differs from README.md on: $1"
}

said_alike "Whatever a call returns keeps to that call's heap."
said_alike "What's lost stays lost."
said_alike 'Leave blank rows below the art.'
said_alike 'Closed mesh must be exactly 0.'

# Takes a file, which README.md has to show whole, and any indent that it has there.
shows() {
  case $(cat README.md) in
    *"$(sed "s/^/${2-}/" "$1")"*) ;;
    *) fail "README.md doesn't show $1 as it is" ;;
  esac
}

shows hosts/c/example.c
shows hosts/c/example.expected '    '
shows hosts/c/studio.expected '    '

compile example
expect_status 0 "$work/example" > "$work/printed.txt"
diff hosts/c/example.expected "$work/printed.txt" || fail "the example doesn't print what README.md shows"
