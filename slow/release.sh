#!/bin/sh
# Releases programs that add the package. A caller's release proves some of the package's claims
# again, and can fail where the package's own passes. It takes minutes, so the gate doesn't run it.
set -eu

package=$(cd "$(dirname "$0")/.." && pwd)
work=$(mktemp -d)
trap 'rm -rf "$work"' EXIT
cd "$work"

# Releases the program on standard input as $1, and leaves what it prints in $1.out.
release() {
  echo "Releasing $1"
  stet new "$1" tool empty >/dev/null </dev/null
  cat >"$1/src/main.stet"
  (cd "$1" && stet add "$package" lessons/forgiving >/dev/null && stet release)
  "$1/out/main" >"$1.out"
}

release sentence <<'END'
import lessons/forgiving { Vocabulary }

fn main() {
  french = Vocabulary.new(["le", "chat"])
  Console.print(french.check_sentence("Le chat.", "Le caht.").verdict.name)
}
END
echo typo | diff - sentence.out

echo "Each was released."
