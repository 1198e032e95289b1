#!/bin/sh
# A program keeps its focus in its state, and passes it on from a handler by copying it out and
# storing it back. That would send leaves twice, so it must be refused for that copy.
set -eu
mkdir -p tmp
folder=$(mktemp -d tmp/focus_in_state_XXXXXX)
trap 'rm -r "$folder"' EXIT

cat > "$folder/main.stet" <<'END'
import eventtree { Response, Router, Tracker, Visit }

type Screen { parents: Map<Text, Text>, focus: Tracker<Text, Text, ()> }
type Events = Router<Screen, Text, Text, ()>

fn parent_of(screen: Screen, node: Text) -> Text? { screen.parents.get(node) }

fn set_focus(edit screen: Screen, edit router: Events, target: Text?) {
  var focus = screen.focus
  if target is some(node) {
    focus.move_to(edit screen, edit router, node, handle)
  } else {
    focus.clear(edit screen, edit router, handle)
  }

  screen.focus = focus
}

fn handle(edit screen: Screen, edit router: Events, event: Text, visit: Visit<Text, ()>) -> Response {
  Console.print("{event} {visit.node}")
  if event == "focus" and visit.node == "label" { set_focus(edit screen, edit router, "field") }
  :proceed
}

fn main() {
  nodes: List<Text> = ["menu", "label", "field"]
  parents = Map<Text, Text>.of(nodes, node => (node, "window"))
  var screen = Screen { parents, focus: Tracker.new("focus", "blur") }
  var router = Events.new(parent_of)
  for node in nodes { router.listen(node, ()) }
  set_focus(edit screen, edit router, "menu")
  set_focus(edit screen, edit router, "label")
  set_focus(edit screen, edit router, none)
}
END

if stet build "$folder/main.stet" --dev -o "$folder/main" > "$folder/log" 2>&1; then
  echo "A program that copies its focus was built."
  exit 1
fi

cat "$folder/log"
grep -q "error: .*Tracker.*can't be copied" "$folder/log"
