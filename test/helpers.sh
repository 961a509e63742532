# What the scripts share. This has no #! line, so it isn't run as a test.

fail() { echo "$*"; exit 1; }
expect_words() { [ "$(echo $1)" = "$2" ] || fail "expected '$2', but got '$1'"; }

# Waits up to 30 seconds for a command to succeed.
eventually() {
  for _ in $(seq 300); do
    if "$@"; then return; fi
    sleep 0.1
  done
  fail "never happened: $*"
}
