#!/bin/sh
# Releases a separate program that adds this package, says `must not panic` and `must terminate`,
# and resolves a setting with and without layers. Run it from the top of the package.
set -eu

package=$(pwd)
app=$(mktemp -d)
trap 'rm -rf "$app"' EXIT
cd "$app"

mkdir src
head -n 1 "$package/package.stet" > package.stet
cat > src/main.stet <<'END'
must not panic
must terminate

import acme/placeholders { Layer }

fn main() {
  settings: List<(Text, Text)> = [("a", "x")]
  Console.print(placeholders.resolve(settings).get("a"))
  Console.print(placeholders.resolve_layers([Layer { label: "base", settings }]).get("a"))
}
END

stet add "$package" acme/placeholders
stet release
test "$(out/main)" = "x
x"
