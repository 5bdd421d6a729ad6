#!/bin/sh
# Releases programs that add the package. A caller's release proves some of the package's claims
# again, and can fail where the package's own passes. It takes minutes, so the gate doesn't run it.
set -eu

package=$(cd "$(dirname "$0")/.." && pwd)
work=$(mktemp -d)
trap 'rm -rf "$work"' EXIT
cd "$work"

# Releases the program on standard input as $1, and leaves what it prints in $1.out.
release() {
  echo "Releasing $1"
  stet new "$1" tool empty >/dev/null </dev/null
  cat >"$1/src/main.stet"
  (cd "$1" && stet add "$package" lessons/forgiving >/dev/null && stet release)
  "$1/out/main" >"$1.out"
}

release sentence <<'END'
import lessons/forgiving { Vocabulary }

fn main() {
  french = Vocabulary.new(["le", "chat"])
  Console.print(french.check_sentence("Le chat.", "Le caht.").verdict.name)
}
END
echo typo | diff - sentence.out

sed 's|^import forgiving|import lessons/forgiving|' "$package/demo/main.stet" | release demo
(cd "$package" && stet run demo/main.stet) | diff - demo.out

# Which claims are proved again depends on what's called, so each call is tried alone.
for call in 'check("chat", "caht").name' 'has("chat")' 'near("caht").size' 'word_count()' \
  'table_bytes()'; do
  release "${call%%(*}" <<END
import lessons/forgiving { Vocabulary }

fn main() { Console.print("{Vocabulary.new(["le", "chat"], :significant).$call}") }
END
done

# A caller that relies on the package's claims has to prove all that they rest on.
release claims <<'END'
import lessons/forgiving { Vocabulary }

fn is_passed(french: Vocabulary, expected: Str, answer: Str) -> Bool {
  claim never panics
  claim terminates

  french.check_sentence(expected, answer).verdict is not :wrong
    or french.has(answer)
    or french.near(answer).is_empty()
}

fn is_typo(french: Vocabulary, expected: Str, answer: Str) -> Bool {
  claim if french.has(answer) { not result }

  french.check(expected, answer) is :typo
}

fn main() {
  french = Vocabulary.new(["le", "chat"])
  Console.print("{is_passed(french, "Le chat.", "Le caht.")} {is_typo(french, "chat", "caht")}")
}
END
echo true true | diff - claims.out

echo "Each was released."
