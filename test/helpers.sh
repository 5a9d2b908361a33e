# What the scripts in this folder share. Each has its watcher's folder in crew, and its log in log.

# wait_for TEST...: waits for the test to pass, for up to $patience seconds.
patience=20
wait_for() {
  for _ in $(seq $((patience * 10))); do
    if "$@"; then return; fi
    sleep 0.1
  done
  echo "still not true: $*"
  tail -n 30 log crew/status.txt
  exit 1
}

outbox_is() { [ "$(ls crew/outbox 2> /dev/null | xargs)" = "$1" ]; }
