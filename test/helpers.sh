# What the scripts share. Each runs in an empty folder, with the built program in $PROGRAM.

examples=$(dirname "$0")/../examples

# Runs a command, saves what it prints in the files out and err, and checks its exit code.
expect_exit() {
  expected_code=$1
  shift
  code=0
  "$@" > out 2> err || code=$?
  if [ "$code" != "$expected_code" ]; then
    echo "$*: expected exit code $expected_code, but got $code: $(cat err)"
    exit 1
  fi
}

expect_text() {
  grep -qF -- "$2" "$1" || { echo "expected '$2' in $1, but got: $(cat "$1")"; exit 1; }
}

# Takes a limit in seconds of CPU time, the report's last line, and the program's arguments. The exit
# code has to agree with that line.
expect_within() {
  seconds=$1 expected=$2
  shift 2
  case $expected in
    'NO FIT:'*) verdict_code=1 ;;
    'INCOMPLETE:'*) verdict_code=3 ;;
    *) verdict_code=0 ;;
  esac
  (ulimit -t "$seconds"; expect_exit "$verdict_code" "$PROGRAM" "$@") ||
    { echo "It had $seconds seconds."; exit 1; }
  ending=$(tail -n 1 out)
  [ "$ending" = "$expected" ] || { echo "$*: expected '$expected', but got '$ending'"; exit 1; }
}

# Takes what's being counted, how many there should be, and how many there are.
expect_count() {
  [ "$3" -eq "$2" ] || { echo "expected $2 $1, but got $3"; exit 1; }
}
