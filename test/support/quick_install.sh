# Sourced by a script that starts in the package's top folder. It sets $package to that folder, and
# $work to one that's removed when the script ends.
package=$PWD
work=$(mktemp -d)
trap 'rm -rf "$work"' EXIT

# Goes to a new project, made by `stet new` with these arguments, and installs the package there.
# The package's `must` lines are left out. They make an install take minutes, and have no bearing on
# what's checked or proved of a user's program. slow/install.sh does the real install.
quick_install() {
  mkdir -p "$work/package/proofs"
  cp -R "$package"/*.stet "$package/schedule" "$work/package"
  cp "$package"/proofs/*.stet "$work/package/proofs"
  grep -v '^must ' "$package/permits.stet" > "$work/package/permits.stet"
  stet new "$work/project" "$@" > /dev/null
  cd "$work/project"
  stet add ../package local/permits
}
