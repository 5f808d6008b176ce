#!/bin/sh
# A program that imports the package has to prove part of it again, without proofs/found and with a
# shorter search. This checks that it can, with a double integral. Run it from the project's top.
set -e

package=$PWD
folder=$(mktemp -d)
trap 'rm -rf "$folder"' EXIT
stet new "$folder/user" tool empty > /dev/null
cd "$folder/user"
rm -f src/main.tests
stet add "$package" local/levin > /dev/null

cat > src/main.stet <<'END'
import local/levin

fn inner(y: F64) -> levin.Complex {
  levin.integrate(x => (x * y).cos(), x => x, _ => 1.0, 0.0, 1.0, [100.0]).integrals[0].value
}

fn main() {
  outer = levin.integrate_complex(y => inner(y), y => y, _ => 1.0, 0.0, 1.0, [50.0])
  Console.print("{outer.integrals[0].value}")
}
END

stet prove
