# Builds a benchmark, and runs it under a time limit. Each script in test/ reads this in, and ends
# with `exit $status`, so that one failure doesn't hide the next.

folder=$(mktemp -d) || exit 1
trap 'rm -r "$folder"' EXIT
output=$folder/output
status=0

build() {
  stet build "$1" -o "$folder/bench" || exit 1
}

# The arguments are the limit in seconds, and then the benchmark's own. It logs how long it took to
# learn, and what it prints goes in the file $output.
run_within() {
  limit=$1
  shift
  timeout "$limit" "$folder/bench" "$@" > "$output" || fail "$* failed, or took over $limit s"
}

fail() {
  echo "$1"
  status=1
  return 1
}
