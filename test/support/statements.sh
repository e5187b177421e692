# The shell scripts in test/ source this. It moves to a new project that imports the package, and
# has functions that try a few statements there.
set -e
work=$(mktemp -d)
trap 'rm -rf "$work"' EXIT
sh test/support/new_importer.sh "$work"
cd "$work"

# Builds a program that has a wrapped `email` and a logger, and then runs the given statements.
# A second argument is a flag for `stet build`.
build() {
  cat > src/main.stet <<STET
import acme/pseudolog { Personal }
import acme/pseudolog/field

shared port Inbox = Waiting { put, next }
type Waiting { emails: List<Personal> = [] }
fn Waiting.put(edit self, take email: Personal) { @emails.push(email) }
fn Waiting.next(edit self) -> Personal? { @emails.pop() }

fn main() {
  email = pseudolog.wrap("ann@example.com")
  session = pseudolog.wrap("6f1c0a9e52d7")
  with pseudolog.Logger = pseudolog.new(1h, ["email"]), Inbox = Waiting {} {
    $1
  }
}
STET
  stet build src/main.stet $2 -o program > build.log 2>&1
}

# These two run the statements, and leave their log in lines.log. Each program takes about a second
# at most, and gets 15 s of CPU time unless a second argument gives it less.
run() {
  build "$1" --dev || { cat build.log; exit 1; }
  run_built "$@"
}

run_optimized() {
  build "$1" || { cat build.log; exit 1; }
  run_built "$@"
}

run_built() {
  (ulimit -t "${2:-15}"; ./program 2> lines.log) || { echo "failed or too slow: $1"; exit 1; }
  if grep -q -e '@example.com' -e 6f1c0a9e52d7 lines.log; then echo "leaked by: $1"; exit 1; fi
}
