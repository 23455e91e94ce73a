#!/bin/sh
# Runs hosts/c/ingest.c with a state file. It runs in the package's folder.
set -eu

# test/hosts.sh runs at the same time, so this has a build of its own. That's outside the package,
# where `stet test` would refuse the links to folders that it makes.
work=$(mktemp -d)
trap 'rm -rf "$work"' EXIT
stet build --lib c raingauge.stet -o "$work/c"
cc -O2 -Wall -Wextra -Werror -iquote "$work/c" hosts/c/ingest.c "$work/c/libraingauge.a" -pthread \
  -o "$work/ingest"
cp hosts/c/monsoon.txt hosts/c/monsoon.expected "$work"
cd "$work"

fail() { echo "failed: $1"; exit 1; }

# It prints what it does without one, apart from the two storms that were cut short.
sed '/cut short/,$d' monsoon.expected > expected
./ingest whole < monsoon.txt > out
diff expected out

# The readings can be split after any line.
sed 's/^line [0-9]*/line/' expected > unnumbered
for line in $(seq 0 "$(wc -l < monsoon.txt)"); do
  rm -f state
  head -n "$line" monsoon.txt | ./ingest state > out
  tail -n "+$((line + 1))" monsoon.txt | ./ingest state >> out
  sed 's/^line [0-9]*/line/' out | diff unnumbered - || fail "split after line $line"
  cmp whole state
done

# Runs a command that has to exit with 1 and say why, and leave the folder `kept` as it was.
expect_failure() {
  rm -rf before
  cp -R kept before
  status=0
  why=$(eval "$2" 2>&1 > out) || status=$?
  [ "$status" = 1 ] || fail "exit code $status from $2"
  case $why in *"$1"*) ;; *) fail "'$why' from $2" ;; esac
  diff -r before kept || fail "files were changed by $2"
}

# A file that's refused or can't be read stops the run before its first reading.
expect_no_readings() {
  expect_failure "$1" "./ingest $2 < monsoon.txt"
  [ ! -s out ] || fail "readings were taken with $2"
}

mkdir kept kept/folder
head -c "$(($(wc -c < whole) - 1))" whole > kept/short
: > kept/empty
printf 'RAINSAVE\003\000\000\000' > kept/newer
expect_no_readings damaged kept/short
expect_no_readings damaged kept/empty
expect_no_readings 'unknown version 3' kept/newer
expect_no_readings "can't read" kept/folder
expect_no_readings "can't read" kept/short/state

# If the input, the output or the save fails, the old file stands, and no new one is made.
head -n 5 monsoon.txt | ./ingest kept/state > first
tail -n +6 monsoon.txt > rest
mkfifo pipe
for state in kept/state kept/new; do
  expect_failure "can't read" "./ingest $state < kept/folder"
  expect_failure "can't write" "./ingest $state < rest >&-"
  expect_failure "can't write" "./ingest $state < rest > /dev/full"
  expect_failure "can't write" "exec 3<> pipe 4> pipe 3<&-; ./ingest $state < rest >&4"
  expect_failure "can't save" "ulimit -f 1; ./ingest $state < rest > /dev/null"
done
expect_failure "can't save" './ingest kept/missing/state < rest'

# So does it if the run is killed, here once it has announced an alarm.
cp kept/state old
mkfifo alarms
./ingest kept/state < pipe > alarms &
exec 3> pipe 4< alarms
cat rest >&3
grep -q ALARM <&4
kill -9 $!
wait $! 2> /dev/null || true
exec 3>&- 4<&-
cmp old kept/state

# The same readings can then be run again, and no alarm is lost. The new file takes the old one's
# place and permissions, and the old one is never written to, so a kill can't leave half of either.
chmod 640 kept/state
ln kept/state same_file
ln -s kept/state link
./ingest link < rest > out
cat first out | sed 's/^line [0-9]*/line/' | diff unnumbered -
cmp whole kept/state
cmp old same_file
[ -L link ] && ls -l kept/state | grep -q '^-rw-r-----' || fail 'the link or permissions were lost'

# Its own stations are added if the file lacks them. This is an empty network's save.
printf 'RAINSAVE\1\0\0\0\4\0\0\0\0\0\0\0\201\232\107\140\5\235\275\327' > state
./ingest state < monsoon.txt | diff expected -

# A link acts as its path, even if there's no file there yet, or no folder.
mkdir disk
ln -s disk/state to_disk
printf '1 0 4000\n1 900 4040\n' | ./ingest to_disk > out
[ -L to_disk ] && [ -f disk/state ] || fail "a link to a new file was replaced"

mv disk away
expect_failure "can't save" "echo 1 1800 4050 | ./ingest to_disk"
[ "$(readlink to_disk)" = disk/state ] || fail "a link to a missing folder was replaced"

mv away disk
printf '1 2700 4062\n1 25200 4062\n' | ./ingest to_disk > out
[ "$(grep STORM out | cut -d ' ' -f 3)" = 31.0 ] || fail "the storm wasn't one of 31 mm"

# Starts a run on the given state file, and returns once that has announced an alarm at station 3.
start_run() {
  ./ingest "$1" < pipe > alarms 2> run.err &
  run=$!
  exec 3> pipe 4< alarms
  printf '3 0 4000\n3 900 4040\n' >&3
  timeout 60 grep -q ALARM <&4 || fail "a run on $1 didn't start"
}

# Ends that run's input, and expects the given exit code.
end_run() {
  exec 3>&-
  status=0
  wait "$run" 2> /dev/null || status=$?
  exec 4<&-
  [ "$status" = "$1" ] || fail "exit code $status from a run: $(cat run.err)"
}

# Lays out every kind of link to site/disk/state, which isn't made.
links='relative absolute chain deep/up folder/state folder/beside inner/back'
make_site() {
  rm -rf site
  mkdir -p site/disk/inner site/deep site/other
  ln -s disk/state site/relative
  ln -s "$PWD/site/disk/state" site/absolute
  ln -s deep/up site/chain
  ln -s ../relative site/deep/up
  ln -s disk site/folder
  ln -s state site/disk/beside
  ln -s disk/inner site/inner
  ln -s ../state site/disk/inner/back
}

# Lists the site's files and links, with what each holds.
describe_site() {
  find site -type f -exec cksum {} + | sort
  find site -type l | sort | while read -r link; do echo "$link -> $(readlink "$link")"; done
}

# Prints all that comes of a run on a path, when the state file is new, old, damaged or on no disk.
outcome() {
  make_site
  case $2 in
    old) cp old site/disk/state ;;
    damaged) cp kept/short site/disk/state ;;
    unmounted) rm -r site/disk ;;
  esac
  ./ingest "site/$1" < rest 2> /dev/null || echo "exit code $?"
  describe_site
}

for file in new old damaged unmounted; do
  outcome disk/state "$file" > by_path
  for link in $links; do
    outcome "$link" "$file" | diff by_path - || fail "$link isn't like its path, if that's $file"
  done
done

# A run keeps to the file that it began with, whichever link on the way is pointed elsewhere.
for link in $links; do
  make_site
  cp old site/other/state
  start_run "site/$link"
  ln -sfn other/state site/relative
  ln -sfn other/state site/absolute
  ln -sfn other site/folder
  ln -sfn other site/inner
  end_run 0
  [ -f site/disk/state ] && cmp old site/other/state || fail "a run on $link changed files"
done

# Nor is a link replaced if it leads nowhere, or takes the file's place during the run.
ln -s loop site/loop
expect_no_readings "can't read" site/loop
start_run site/new
ln -s other/state site/new
end_run 1
[ -L site/loop ] && [ -L site/new ] && cmp old site/other/state || fail 'a link was replaced'

# While one run has a file, even a new one, no other does. Other files are free.
make_site
start_run site/disk/state
for state in site/disk/state site/relative; do expect_no_readings 'another run' "$state"; done
./ingest site/disk/second < monsoon.txt | diff expected -
end_run 0
echo 3 900 4040 | ./ingest site/disk/state > out
[ ! -s out ] || fail 'a repeated report was announced again'

# A killed run doesn't block the next, and that leaves nothing else behind.
start_run site/disk/third
kill -9 "$run"
end_run 137
./ingest site/disk/third < monsoon.txt | diff expected -
[ "$(echo $(ls -A site/disk))" = 'beside inner second state third' ] || fail 'a file was left'

# Gives a station 60 readings, each in its own run, and tries again whenever one is turned away.
feed() {
  for quarter in $(seq 0 59); do
    tries=0
    until echo "$1 $((900 * quarter)) $((4000 + quarter))" | ./ingest "$2" 2> "feed$1.err"; do
      grep -q 'another run has it' "feed$1.err" || fail "$(cat "feed$1.err")"
      [ $((tries += 1)) -lt 10000 ] || fail "$2 was never free"
    done
  done
}

# However runs overlap, by whatever names, one that exits with 0 has its reading kept. A lost one
# would be printed as a gap, or leave its storm short.
make_site
feed 1 site/disk/state > fed1 & feeders=$!
feed 2 site/chain > fed2 & feeders="$feeders $!"
feed 3 site/inner/back > fed3 & feeders="$feeders $!"
status=0
for feeder in $feeders; do wait "$feeder" || status=$?; done
[ "$status" = 0 ] && [ -z "$(cat fed1 fed2 fed3)" ] || fail "runs overlapped: $(cat fed1 fed2 fed3)"
for station in 1 2 3; do echo "$station 86400 4059"; done | ./ingest site/disk/state > out
[ "$(grep -c 'STORM: 29.5 mm' out)" = 3 ] || fail 'rain was lost between runs'

# A run whose lock is deleted doesn't save over what another has done since.
make_site
start_run site/disk/state
rm site/disk/state.lock
echo 1 87300 4060 | ./ingest site/disk/state
cp site/disk/state newer
end_run 1
cmp newer site/disk/state

# The lock doesn't pass for a closed input, or remove a file that only has its name.
expect_failure "can't read" './ingest kept/state <&-'
cp old site/disk/state.lock
./ingest site/disk/state < /dev/null
cmp old site/disk/state.lock
