# For scripts that reprice large books. It moves to an empty folder, which is removed at the end.
set -eu

generator=$PWD/test/book.awk
work=$(mktemp -d)
trap 'rm -rf "$work"' EXIT
cd "$work"

# Writes book.json. book.awk lists the arguments, and of two with one name the later counts.
write_book() {
  awk -f "$generator" "$@" /dev/null > book.json
}
