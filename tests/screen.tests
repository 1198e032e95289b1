// A small tree and a handler, for the tests beside this file.
import eventtree { Response, Router, Visit }

pub data Screen { parents: Map<Text, Text>, heard: List<Text> = [] }

// Every listener notes that it was called, and then does what its case says.
pub type Action =
  | say(Text)
  | answer(Response)
  | remove(Text)
  | move(Text, Text)
  | add_listener(Text)
  | post(Text)
  | echo(Text)
  | once
  | refuse

pub data Refused {}
pub type ScreenRouter = Router<Screen, Text, Text, Action>

// A window holds a menu and a list. The list has two rows, and the first of them has a button.
pub fn new_screen() -> Screen {
  Screen {
    parents: Map.of_pairs([
      ("menu", "window"),
      ("list", "window"),
      ("row 1", "list"),
      ("row 2", "list"),
      ("button", "row 1"),
    ]),
  }
}

pub fn parent_of(screen: Screen, node: Text) -> Text? { screen.parents.get(node) }

// A test for delegation, which like most needs the node to be still in the tree.
pub fn is_named(screen: Screen, node: Text, prefix: Str) -> Bool {
  screen.parents.has(node) and node.starts_with(prefix)
}

// Clicks a node, and returns what the listeners heard.
pub fn click(edit screen: Screen, edit router: ScreenRouter, target: Text) -> Text {
  _ = router.dispatch(edit screen, target, "click", handle)
  screen.news()
}

// Returns what has been heard since the last call.
pub fn Screen.news(edit self) -> Text { replace(edit @heard, []).join(", ") }

pub fn handle(
  edit screen: Screen,
  edit router: ScreenRouter,
  event: Text,
  visit: Visit<Text, Action>,
) -> Response {
  screen.heard.push(if visit.listener is :say(words) { words } else { "{event} {visit.subject}" })
  match visit.listener {
    :say(_) => {}
    :answer(response) => return response
    :remove(node) => {
      screen.parents.swap_remove(node)
      router.forget(node)
    }
    :move(node, parent) => screen.parents[node] = parent
    :add_listener(node) => router.listen(node, :say("new"))
    :post(node) => router.post(node, "posted")
    :echo(node) => _ = router.dispatch(edit screen, node, "echo", handle)
    :once => router.unlisten(visit.id)
    :refuse => fail Refused {}
  }

  :proceed
}
