// A small tree, a handler and an app, which the tests beside this file share.
import eventtree { Click, ListenerId, Outcome, Phase, Pointer, Response, Router, Tracker, Visit }

pub data Screen {
  parents: Map<Text, Text>,

  // What a listener does in place of its own action, by what it has heard, such as "press W".
  reactions: Map<Text, Action> = Map(),
  heard: List<Text> = [],
  visits: List<Visit<Text, Action>> = [],
}

// Every listener notes that it was called, and then does what its case says.
pub type Action =
  | named(Text)
  | say(Text)
  | answer(Response)
  | remove(Text)
  | move(Text, Text)
  | replace_row
  | add_listener(Text)
  | post(Text)
  | echo(Text)
  | once
  | mute(Text)
  | unmute(Text)
  | unmute_and_prevent(Text)
  | refuse

pub data Refused {}
pub type ScreenRouter = Router<Screen, Text, Text, Action>
pub type ScreenTracker = Tracker<Text, Text, Action>
pub type ScreenPointer = Pointer<Text, Text, Action>

// A window holds a thumb and a list. The list has two rows, and the first has a label and an icon.
pub fn new_screen() -> Screen {
  Screen {
    parents: Map.of_pairs([
      ("thumb", "window"),
      ("list", "window"),
      ("row 1", "list"),
      ("row 2", "list"),
      ("label", "row 1"),
      ("icon", "row 1"),
    ]),
  }
}

pub fn parent_of(screen: Screen, node: Text) -> Text? { screen.parents.get(node) }

// A test for delegation, which like most needs the node to be still in the tree.
pub fn is_named(screen: Screen, node: Text, prefix: Str) -> Bool {
  screen.parents.has(node) and node.starts_with(prefix)
}

// Clicks a node, and returns what the listeners heard.
pub fn click(edit screen: Screen, edit router: ScreenRouter, target: Text) -> Text {
  _ = router.dispatch(edit screen, target, "click", handle)
  screen.news()
}

// Returns what has been heard since the last call.
pub fn Screen.news(edit self) -> Text { replace(edit @heard, []).join(", ") }

fn words_for(event: Text, visit: Visit<Text, Action>) -> Text {
  match visit.listener {
    // R1 is the listener R, on behalf of "row 1".
    :named(name) => {
      row = if visit.subject == visit.node { "" } else { visit.subject.trim_prefix("row ") }
      "{event} {name}{row}".trim()
    }
    :say(words) => words
    else => "{event} {visit.subject}"
  }
}

pub fn handle(
  edit screen: Screen,
  edit router: ScreenRouter,
  event: Text,
  visit: Visit<Text, Action>,
) -> Response {
  words = words_for(event, visit)
  screen.heard.push(words)
  screen.visits.push(visit)
  match screen.reactions.get(words) else visit.listener {
    :named(_) | :say(_) => {}
    :answer(response) => return response
    :remove(node) => {
      screen.parents.swap_remove(node)
      router.forget(node)
    }
    :move(node, parent) => screen.parents[node] = parent
    :replace_row => {
      screen.parents.swap_remove(visit.subject)
      router.unlisten(visit.id)
      router.listen("list", :named("N"))
    }
    :add_listener(node) => router.listen(node, :say("new"))
    :post(node) => router.post(node, "posted")
    :echo(node) => _ = router.dispatch(edit screen, node, "echo", handle)
    :once => router.unlisten(visit.id)
    :mute(node) => router.mute(node)
    :unmute(node) => router.unmute(node)
    :unmute_and_prevent(node) => {
      router.unmute(node)
      return :prevent
    }
    :refuse => fail Refused {}
  }

  :proceed
}

// It has no listeners, unless it comes from `new_app`.
pub data App {
  screen: Screen = new_screen(),
  router: ScreenRouter = ScreenRouter.new(parent_of),
  tracker: ScreenTracker = Tracker.new("enter", "leave"),
  pointer: ScreenPointer = Pointer.new("enter", "leave", "cancel"),
  ids: Map<Text, ListenerId<Text>> = Map(),  // Of the listeners that `listen` added, by name.
  outcome: Outcome = Outcome {},             // Of the last press or move.
  click: Click<Text>? = none,                // Of the last release.
}

// W captures on the window, T is on the thumb, L is on the label, and R is on the list on behalf of
// its rows.
pub fn new_app() -> App {
  var app = App {}
  app.listen("window", "W", :capture)
  app.listen("thumb", "T")
  app.listen("label", "L")
  app.router.delegate("list", is_named(_, _, "row"), :named("R"))
  app
}

pub fn App.listen(edit self, node: Text, name: Text, phase: Phase = :bubble) {
  @ids[name] = @router.listen(node, :named(name), phase)
}

// Replaces all of the reactions.
pub fn App.react(edit self, heard: [Text], reaction: Action) {
  @screen.reactions = Map.of(heard, words => (words, reaction))
}

// Returns what has been heard since the last time, as do the calls below.
pub fn App.news(edit self) -> Text { @screen.news() }

// Whatever is muted, the event has to keep its target, and be neither stopped nor prevented.
pub fn App.dispatch(edit self, target: Text, event: Text = "") -> Text {
  @screen.visits.clear()
  expect @router.dispatch(edit @screen, target, event, handle) == Outcome {}
  expect @screen.visits.all(visit => visit.target == target)
  @news()
}

pub fn App.track(edit self, target: Text) -> Text {
  @tracker.move_to(edit @screen, edit @router, target, handle)
  @news()
}

pub fn App.move(edit self, target: Text) -> Text {
  @outcome = @pointer.move_to(edit @screen, edit @router, target, "move", handle)
  @news()
}

pub fn App.press(edit self, target: Text) -> Text {
  @outcome = @pointer.press(edit @screen, edit @router, target, "press", handle)
  @news()
}

pub fn App.release(edit self, target: Text) -> Text {
  @click = @pointer.release(edit @screen, edit @router, target, "release", "click", handle)
  @news()
}

pub fn App.cancel(edit self) -> Text {
  @pointer.cancel(edit @screen, edit @router, handle)
  @news()
}

pub fn App.clear(edit self) -> Text {
  @tracker.clear(edit @screen, edit @router, handle)
  @pointer.clear(edit @screen, edit @router, handle)
  @news()
}
