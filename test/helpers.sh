# What the scripts in this folder share.

# Complaints go to the script's own standard error, even while a command's is redirected.
exec 3>&2

# Runs a command, and checks its exit code.
expect_exit() {
  expected_code=$1
  shift
  code=0
  "$@" || code=$?
  if [ "$code" != "$expected_code" ]; then
    echo "$*: expected exit code $expected_code, but got $code" >&3
    exit 1
  fi
}
