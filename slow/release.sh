#!/bin/sh
# Releases programs from fresh projects that have added the package, and runs them. A release proves
# some of the package's claims again with the program's own types, so one that builds may still not
# ship.
# Run this from the package's folder. It takes a few minutes.
set -eu
package=$(pwd)
folder=$(mktemp -d)
trap 'rm -r "$folder"' EXIT

# Releases the program on standard input under the name $1. It must print the other arguments.
release() {
  project="$folder/$1"
  shift
  stet new "$project" tool empty > /dev/null < /dev/null
  cat > "$project/src/main.stet"
  (cd "$project" && stet add "$package" local/eventtree && stet release)
  "$project/out/main" > "$project/heard"
  for line in "$@"; do echo "$line"; done | diff - "$project/heard"
}

# Prints a program whose listener has the type $1 and the value $2, and whose function is $3. Its
# main ends with the lines on standard input.
program() {
  cat <<END
import local/eventtree { Pointer, Response, Router, Tracker, Visit }

data Tip { text: fn(Int) -> Text }
type Listener = $1
type Events = Router<(), Int, Text, Listener>

fn row_tip(node: Int) -> Text { "row {node}" }
fn parent_of(_state: (), _node: Int) -> Int? { none }

fn handle(edit _state: (), edit _router: Events, event: Text, visit: Visit<Int, Listener>) -> Response {
  Console.print("{event} {$3(visit.node)}")
  :proceed
}

fn main() {
  var state = (), router = Events.new(parent_of)
  router.listen(1, $2)
$(cat)
}
END
}

hover='  var hover = Tracker<Int, Text, Listener>.new("show", "hide")
  hover.move_to(edit state, edit router, 1, handle)
  hover.clear(edit state, edit router, handle)'

drag='  var mouse = Pointer<Int, Text, Listener>.new("enter", "leave", "cancel")
  _ = mouse.press(edit state, edit router, 1, "press", handle)
  _ = mouse.move_to(edit state, edit router, 1, "move", handle)
  _ = mouse.release(edit state, edit router, 1, "release", "click", handle)
  mouse.clear(edit state, edit router, handle)'

echo "$hover" | program Tip 'Tip { text: row_tip }' visit.listener.text |
  release tracker 'show row 1' 'hide row 1'

set -- 'enter row 1' 'press row 1' 'move row 1' 'release row 1' 'click row 1' 'leave row 1'
echo "$drag" | program Tip 'Tip { text: row_tip }' visit.listener.text | release pointer "$@"
echo "$drag" | program 'fn(Int) -> Text' row_tip visit.listener | release bare "$@"

sed 's|^import eventtree|import local/eventtree|' test/user_types.stet | release kinds

# A claim of the user's own makes the release read the pointer's code, and prove its type's claims.
release claim press <<'END'
import local/eventtree { Pointer, Response, Router, Visit }

data Cell { row: Int, column: Int }
type Events = Router<Int, Cell, (), ()>

fn parent_of(_state: Int, _node: Cell) -> Cell? { none }

fn handle(edit _state: Int, edit _router: Events, _event: (), _visit: Visit<Cell, ()>) -> Response {
  :proceed
}

fn grab(edit mouse: Pointer<Cell, (), ()>, edit state: Int, edit router: Events, cell: Cell) {
  claim if succeeds { mouse.target() == cell and mouse.pressed() == cell }

  _ = mouse.press(edit state, edit router, cell, (), handle)
}

fn main() {
  var state = 0, router = Events.new(parent_of), mouse = Pointer<Cell, (), ()>.new((), (), ())
  cell = Cell { row: 1, column: 2 }
  router.listen(cell, ())
  grab(edit mouse, edit state, edit router, cell)
  if mouse.pressed() == cell { Console.print("press") }
}
END
