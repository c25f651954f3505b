# Each script that acts as a user begins with this. It adds the package to a new project with no
# proof results. They're separate scripts so that each takes under a minute.

package=$PWD
scratch=$(mktemp -d)
trap 'rm -rf "$scratch"' EXIT
export STET_CACHE="$scratch/user/cache"

fail() {
  cat "$scratch/log"
  echo "$1"
  exit 1
}

# Runs a stet command, which has to pass.
passes() {
  stet "$@" > "$scratch/log" 2>&1 || fail "stet $* ended with status $?"
  tail -n 1 "$scratch/log" | grep -q "^$1: passed" || fail "stet $* didn't say that it passed"
}

# Goes back to just after the install, so that no case is helped by what another has proved.
begin() {
  echo "$1"
  cd "$scratch"
  rm -rf user
  cp -Rp installed user
  cd user/project
}

echo "Adding the package succeeds."
mkdir "$scratch/user"
cd "$scratch/user"
stet new project tool empty > /dev/null
cd project
passes add "$package" charts/viewport
[ "$(tail -n 1 "$scratch/log")" = "add: passed." ] || fail "stet add passed with a remark"
if grep -qi 'not proved' "$scratch/log"; then fail "stet add left something unproved"; fi
cp -Rp "$scratch/user" "$scratch/installed"
