#!/bin/sh
# Runs README.md's example on the built server, and compares what it prints with what README.md shows.
command -v curl > /dev/null || { echo "there's no curl" > "$SKIP_FILE"; exit 0; }

blocks() {
  sed -n "/^\`\`\`$1\$/,/^\`\`\`\$/p" "$(dirname "$0")/../README.md" | sed "/^\`\`\`/d; s/:8080/:$PORT/g"
}

{
  echo "trap 'kill \$!' EXIT"
  blocks sh | sed '/^stet build$/d; s|tmp/main|"$PROGRAM"|'
} > example.sh
blocks text > expected
TMPDIR=$PWD timeout 60 sh example.sh | sed -E 's/[0-9a-f]{32}/ID/' > printed
test -s expected && diff expected printed
