#!/bin/sh
# Runs hosts/c/ingest.c with a state file. It runs in the package's folder.
#
# Each check starts in a folder of its own, which has only the readings and what they should print.
set -eu

# test/hosts.sh runs at the same time, so this has a build of its own. That's outside the package,
# where `stet test` would refuse the links to folders that it makes.
work=$(mktemp -d)
trap 'rm -rf "$work"' EXIT
stet build --lib c raingauge.stet -o "$work/c"
cc -O2 -Wall -Wextra -Werror -iquote "$work/c" hosts/c/ingest.c "$work/c/libraingauge.a" -pthread \
  -o "$work/ingest"
PATH=$work:$PATH

# With a state file, it prints what it does without one, apart from the storms that were cut short.
mkdir "$work/given"
cp hosts/c/monsoon.txt "$work/given"
sed '/cut short/,$d' hosts/c/monsoon.expected > "$work/given/expected"

fail() { echo "failed: $1"; exit 1; }

check() {
  echo "$1"
  cp -R "$work/given" "$work/$1"
  (cd "$work/$1"; mkdir kept; "$1")
}

# The readings in two parts, with a storm open between them and an alarm in the second.
first_part() { head -n 5 monsoon.txt; }
second_part() { tail -n +6 monsoon.txt; }

# Each of these writes a state file of one kind.
make_open_storm() { first_part | ingest "$1" > /dev/null; }
make_whole() { ingest "$1" < monsoon.txt > /dev/null; }
make_damaged() { make_whole "$1"; truncate -s -1 "$1"; }

# Expects a file to have all that one run of the readings prints, whatever its line numbers.
expect_all_printed() {
  sed 's/^line [0-9]*/line/' expected > unnumbered
  sed 's/^line [0-9]*/line/' "$1" | diff unnumbered -
}

# Runs a command that has to exit with 1 and say why, and leave the folder `kept` as it was.
expect_failure() {
  rm -rf before
  cp -R kept before
  status=0
  why=$(eval "$2" 2>&1 > out) || status=$?
  [ "$status" = 1 ] || fail "exit code $status from $2"
  case $why in *"$1"*) ;; *) fail "'$why' from $2" ;; esac
  diff -r before kept || fail "files were changed by $2"
}

# The same, for a run that has to stop before its first reading.
expect_no_readings() {
  expect_failure "$1" "ingest $2 < monsoon.txt"
  [ ! -s out ] || fail "readings were taken with $2"
}

# Starts a run on a state file, and returns once it has announced an alarm. The readings and the
# alarm to wait for can be given too.
start_run() {
  rm -f run.in run.out
  mkfifo run.in run.out
  ingest "$1" < run.in > run.out 2> run.err &
  run=$!
  exec 3> run.in 4< run.out
  printf '%b\n' "${2:-3 0 4000\n3 900 4040}" >&3
  timeout 60 grep -q "${3:-ALARM}" <&4 || fail "a run on $1 didn't start"
}

# Ends that run's input, after sending it any signal that's given, and expects an exit code.
end_run() {
  if [ $# = 2 ]; then kill -s "$2" "$run"; fi
  exec 3>&-
  status=0
  wait "$run" 2> /dev/null || status=$?
  exec 4<&-
  [ "$status" = "$1" ] || fail "exit code $status from a run: $(cat run.err)"
}

# ---- Restoring and saving

readings_can_be_split_after_any_line() {
  ingest whole < monsoon.txt > out
  diff expected out

  for line in $(seq 0 "$(wc -l < monsoon.txt)"); do
    rm -f state
    head -n "$line" monsoon.txt | ingest state > out
    tail -n "+$((line + 1))" monsoon.txt | ingest state >> out
    expect_all_printed out || fail "split after line $line"
    cmp whole state
  done
}
check readings_can_be_split_after_any_line

missing_stations_are_added() {
  # This is an empty network's save.
  printf 'RAINSAVE\1\0\0\0\4\0\0\0\0\0\0\0\201\232\107\140\5\235\275\327' > state
  ingest state < monsoon.txt | diff expected -
}
check missing_stations_are_added

a_second_argument_is_refused() {
  make_open_storm kept/state
  expect_no_readings 'usage: ingest [STATE_FILE]' 'kept/state kept/new'
  { ingest kept/state kept/new 2> /dev/null || cat; } < monsoon.txt | cmp monsoon.txt -
}
check a_second_argument_is_refused

a_bad_file_stops_the_run() {
  make_damaged kept/short
  : > kept/empty
  printf 'RAINSAVE\003\000\000\000' > kept/newer
  mkdir kept/folder
  expect_no_readings damaged kept/short
  expect_no_readings damaged kept/empty
  expect_no_readings 'unknown version 3' kept/newer
  expect_no_readings "can't read" kept/folder
  expect_no_readings "can't read" kept/short/state
}
check a_bad_file_stops_the_run

# If the input, the output or the save fails, the old file stands, and no new one is made.
a_failure_leaves_the_old_file() {
  make_open_storm kept/state
  second_part > rest
  mkdir folder
  mkfifo pipe
  for state in kept/state kept/new; do
    expect_failure "can't read" "ingest $state < folder"
    expect_failure "can't write" "ingest $state < rest >&-"
    expect_failure "can't write" "ingest $state < rest > /dev/full"
    expect_failure "can't write" "exec 3<> pipe 4> pipe 3<&-; ingest $state < rest >&4"
    expect_failure "can't save" "ulimit -f 1; ingest $state < rest > /dev/null"
  done
  expect_failure "can't save" 'ingest kept/missing/state < rest'
}
check a_failure_leaves_the_old_file

a_killed_runs_readings_can_be_run_again() {
  first_part | ingest state > out
  cp state old
  start_run state "$(second_part)"
  end_run 137 KILL
  cmp old state

  second_part | ingest state >> out
  expect_all_printed out
  make_whole whole
  cmp whole state
}
check a_killed_runs_readings_can_be_run_again

sigterm_saves_nothing() {
  alarm='ALARM: 30.0 mm in 60 min'
  printf '1 0 4000\n1 900 4040\n' | ingest state > /dev/null
  cp state old
  start_run state '1 1800 4062' "$alarm"
  end_run 143 TERM
  cmp old state

  echo 1 1800 4062 | ingest state > out
  grep -q "$alarm" out || fail "the alarm wasn't announced again"
}
check sigterm_saves_nothing

# The old file is never written to, so a kill can't leave half of either.
a_new_file_takes_the_old_ones_place_and_permissions() {
  first_part | ingest kept/state > out
  cp kept/state old
  chmod 640 kept/state
  ln kept/state same_file
  ln -s kept/state link
  second_part | ingest link >> out
  expect_all_printed out

  make_whole whole
  cmp whole kept/state
  cmp old same_file
  [ -L link ] && ls -l kept/state | grep -q '^-rw-r-----' || fail 'the link or permissions were lost'
}
check a_new_file_takes_the_old_ones_place_and_permissions

# ---- Links

a_link_needs_no_file_but_does_need_its_folder() {
  mkdir disk
  ln -s disk/state to_disk
  printf '1 0 4000\n1 900 4040\n' | ingest to_disk > out
  [ -L to_disk ] && [ -f disk/state ] || fail "a link to a new file was replaced"

  mv disk kept/away
  expect_failure "can't save" "echo 1 1800 4050 | ingest to_disk"
  [ "$(readlink to_disk)" = disk/state ] || fail "a link to a missing folder was replaced"

  mv kept/away disk
  printf '1 2700 4062\n1 25200 4062\n' | ingest to_disk > out
  [ "$(grep STORM out | cut -d ' ' -f 3)" = 31.0 ] || fail "the storm wasn't one of 31 mm"
}
check a_link_needs_no_file_but_does_need_its_folder

# Lays out every kind of link to site/disk/state, which isn't made.
links='relative absolute chain deep/up folder/state folder/beside inner/back'
make_site() {
  rm -rf site
  mkdir -p site/disk/inner site/deep site/other
  ln -s disk/state site/relative
  ln -s "$PWD/site/disk/state" site/absolute
  ln -s deep/up site/chain
  ln -s ../relative site/deep/up
  ln -s disk site/folder
  ln -s state site/disk/beside
  ln -s disk/inner site/inner
  ln -s ../state site/disk/inner/back
}

# Prints all that comes of a run on a path, when the state file is new, old, damaged or on no disk.
outcome() {
  make_site
  case $2 in
    old) make_open_storm site/disk/state ;;
    damaged) make_damaged site/disk/state ;;
    unmounted) rm -r site/disk ;;
  esac
  second_part | ingest "site/$1" 2> /dev/null || echo "exit code $?"
  find site -type f -exec cksum {} + | sort
  find site -type l | sort | while read -r link; do echo "$link -> $(readlink "$link")"; done
}

every_kind_of_link_acts_as_its_path() {
  for file in new old damaged unmounted; do
    outcome disk/state "$file" > by_path
    for link in $links; do
      outcome "$link" "$file" | diff by_path - || fail "$link isn't like its path, if that's $file"
    done
  done
}
check every_kind_of_link_acts_as_its_path

# That's whichever link on the way is pointed elsewhere.
a_run_keeps_to_the_file_it_began_with() {
  make_open_storm old
  for link in $links; do
    make_site
    cp old site/other/state
    start_run "site/$link"
    ln -sfn other/state site/relative
    ln -sfn other/state site/absolute
    ln -sfn other site/folder
    ln -sfn other site/inner
    end_run 0
    [ -f site/disk/state ] && cmp old site/other/state || fail "a run on $link changed files"
  done
}
check a_run_keeps_to_the_file_it_began_with

# Not even if it leads nowhere, or takes the file's place during the run.
a_link_is_never_replaced() {
  ln -s loop loop
  expect_no_readings "can't read" loop

  make_open_storm other
  cp other old
  start_run new
  ln -s other new
  end_run 1
  [ -L loop ] && [ -L new ] && cmp old other || fail 'a link was replaced'
}
check a_link_is_never_replaced

# ---- The lock

# That goes for a new file too. Other files are free.
only_one_run_has_a_file() {
  make_site
  make_open_storm kept/state
  start_run site/disk/state
  for state in site/disk/state site/relative; do expect_no_readings 'another run' "$state"; done
  ingest site/disk/second < monsoon.txt | diff expected -
  end_run 0

  echo 3 900 4040 | ingest site/disk/state > out
  [ ! -s out ] || fail 'a repeated report was announced again'
  [ "$(echo $(ls -A site/disk))" = 'beside inner second state' ] || fail 'a file was left'
}
check only_one_run_has_a_file

a_killed_run_blocks_nothing() {
  start_run kept/state
  end_run 137 KILL
  ingest kept/state < monsoon.txt | diff expected -
  [ "$(ls -A kept)" = state ] || fail 'a file was left'
}
check a_killed_run_blocks_nothing

# Gives a station 60 readings, each in its own run, and tries again whenever one is turned away.
feed() {
  for quarter in $(seq 0 59); do
    tries=0
    until echo "$1 $((900 * quarter)) $((4000 + quarter))" | ingest "$2" 2> "feed$1.err"; do
      grep -q 'another run has it' "feed$1.err" || fail "$(cat "feed$1.err")"
      [ $((tries += 1)) -lt 10000 ] || fail "$2 was never free"
    done
  done
}

# However runs overlap, by whatever names, one that exits with 0 has its reading kept. A lost one
# would be printed as a gap, or leave its storm short.
racing_runs_lose_no_reading() {
  make_site
  feed 1 site/disk/state > fed1 & feeders=$!
  feed 2 site/chain > fed2 & feeders="$feeders $!"
  feed 3 site/inner/back > fed3 & feeders="$feeders $!"
  status=0
  for feeder in $feeders; do wait "$feeder" || status=$?; done
  [ "$status" = 0 ] && [ -z "$(cat fed?)" ] || fail "runs overlapped: $(cat fed?)"

  for station in 1 2 3; do echo "$station 86400 4059"; done | ingest site/disk/state > out
  [ "$(grep -c 'STORM: 29.5 mm' out)" = 3 ] || fail 'rain was lost between runs'
}
check racing_runs_lose_no_reading

# It would undo what another run has done since.
a_run_whose_lock_is_deleted_does_not_save() {
  start_run state
  rm state.lock
  echo 1 87300 4060 | ingest state
  cp state newer
  end_run 1
  cmp newer state
}
check a_run_whose_lock_is_deleted_does_not_save

the_lock_does_not_pass_for_a_closed_input() {
  make_open_storm kept/state
  expect_failure "can't read" 'ingest kept/state <&-'
}
check the_lock_does_not_pass_for_a_closed_input

a_file_that_only_has_the_locks_name_is_kept() {
  make_open_storm state
  cp state old
  cp old state.lock
  ingest state < /dev/null
  cmp old state.lock
}
check a_file_that_only_has_the_locks_name_is_kept
