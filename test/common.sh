# What the scripts share. It has no #! line, so it isn't run as a test itself.
set -e

package=$PWD
folder=$(mktemp -d)
trap 'rm -r "$folder"' EXIT

# Makes an empty program that has added the package, with no grants, and goes into its folder.
start_importer() {
  stet new "$folder/app" tool empty
  cd "$folder/app"
  stet add "$package" lab/forwarder
}

# Prints the block of README.md whose opening line ends in name=NAME, and fails if there's none.
example() {
  awk -v label="name=$1" '
    /^```/ { inside = $NF == label; found += inside; next }
    inside
    END { if (found != 1) { print "README.md needs one " label > "/dev/stderr"; exit 1 } }
  ' "$package/README.md"
}

# Runs the importer's tests, and prints its arguments if they pass. It fails if they didn't run.
print_if_tests_pass() {
  if stet test > "$folder/output" 2>&1; then
    echo "$@"
  else
    grep -q '^src/main.tests:[0-9]*: failed' "$folder/output"
  fi
}
