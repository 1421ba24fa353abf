#!/bin/sh
# Releases a separate program that adds this package, says `must not panic` and `must terminate`,
# and uses all of its calls. Run it from the top of the package.
set -eu

package=$(pwd)
scratch=$(mktemp -d)
trap 'rm -rf "$scratch"' EXIT

# An importer has none of the proofs that this machine has already found.
export STET_CACHE="$scratch/cache"

mkdir -p "$scratch/app/src"
cd "$scratch/app"
head -n 1 "$package/package.stet" > package.stet
cat > src/main.stet <<'END'
must not panic
must terminate

import acme/placeholders { Layer, Options, escape, resolve, resolve_layers }

fn print_plain(layer: Layer, options: Options) {
  resolved = resolve(layer.settings, layer.outside, options) catch refusal {
    return Console.print("{refusal}")
  }

  for name in resolved.names + resolved.failed_names() {
    Console.print("{resolved.get(name)}" catch failure { "{failure}" })
  }
}

fn print_layered(layers: [Layer], options: Options) {
  resolved = resolve_layers(layers, options) catch refusal { return Console.print("{refusal}") }
  for name in resolved.names + resolved.failed_names() {
    Console.print("{resolved.get(name)}" catch failure { "{failure} at {failure.chain}" })
    for origin in resolved.origins(name) { Console.print(origin.label) }
  }
}

// The input comes from outside, so that the release can't rely on what it is.
fn main() {
  source = "{Env.get("SOURCE") else "x"}"
  options = Options { loose_names: Env.get("LOOSE") is not none }
  layer = Layer { label: "base", settings: [("a", source), ("b", escape(source))] }
  print_plain(layer, options)
  print_layered([layer], options)
}
END

stet add "$package" acme/placeholders
stet release
test "$(out/main | tr '\n' ' ')" = "x x x base x base "
