#!/bin/sh
# Two trackers that owed the same leaves would each send them, so no program may copy one, wherever
# it's kept. Each way of copying is tried on each kind of holder, and must be refused. The same code
# must pass with a router in the tracker's place, which also shows that it has no other fault.
# That router is for a state that is itself a tracker, which mustn't stop it from being copied.
# A pointer owes leaves and cancels, and is tried in the same ways.
set -eu
mkdir -p tmp
folder=$(mktemp -d tmp/tracker_copies_XXXXXX)
trap 'rm -r "$folder"' EXIT

# Checks a function with the body $3, where a Holder is the type $2, and holds a $1.
check() {
  cat > "$folder/user.stet" <<END
import eventtree

pub type Kept = eventtree.$1
pub data Screen { title: Text, kept: Kept }
pub type Holder = $2

pub fn twice(take held: Holder) -> List<Holder> { $3 }
END
  stet check "$folder/user.stet" > "$folder/log" 2>&1
}

code=0
for holder in 'Kept' 'Screen' 'Kept?' 'List<Kept>' 'Map<Text, Screen>' 'Box<Kept>'; do
  for body in \
    '[held, held]' \
    '[copy held, held]' \
    'List.filled(2, held)' \
    'frozen = Frozen.of(held); [frozen.into_owned(), frozen.into_owned()]'
  do
    if ! check 'Router<eventtree.Tracker<Int, Int, Int>, Int, Int, Int>' "$holder" "$body"; then
      echo "A router in $holder can't be copied by $body: $(cat "$folder/log")"
      code=1
    elif check 'Tracker<Int, Int, Int>' "$holder" "$body"; then
      echo "A tracker in $holder is copied by $body"
      code=1
    elif check 'Pointer<Int, Int, Int>' "$holder" "$body"; then
      echo "A pointer in $holder is copied by $body"
      code=1
    fi
  done
done

exit $code
