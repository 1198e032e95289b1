import eventtree { Cycle, ListenerId, Outcome, Response, Router, Visit }

// What a listener does when it hears an event, besides noting it.
type Reaction = mute(Text) | unmute(Text)

// Reactions are keyed by what's heard, such as "press W".
data Screen {
  parents: Map<Text, Text>,
  reactions: Map<Text, Reaction> = Map(),
  heard: List<Text> = [],
  targets: List<Text> = [],
}

type Events = Router<Screen, Text, Text, Text>

type App { screen: Screen, router: Events, thumb_id: ListenerId<Text> }

fn parent_of(screen: Screen, node: Text) -> Text? { screen.parents.get(node) }
fn is_row(_screen: Screen, node: Text) -> Bool { node.starts_with("row") }

fn handle(
  edit screen: Screen,
  edit router: Events,
  event: Text,
  visit: Visit<Text, Text>,
) -> Response {
  // R1 is the listener R with the subject "row 1".
  row = visit.subject.strip_prefix("row ") else ""
  words: Text = "{event} {visit.listener}{row}".trim()
  screen.heard.push(words)
  screen.targets.push(visit.target)
  reaction = screen.reactions.get(words) else return :proceed
  match reaction {
    :mute(node) => router.mute(node)
    :unmute(node) => router.unmute(node)
  }

  :proceed
}

fn new_app() -> App {
  parents: Map<Text, Text> = Map.of_pairs([
    ("thumb", "window"),
    ("list", "window"),
    ("row 1", "list"),
    ("row 2", "list"),
    ("label", "row 1"),
    ("icon", "row 1"),
  ])

  var router = Events.new(parent_of)
  router.listen("window", "W", :capture)
  thumb_id = router.listen("thumb", "T")
  router.listen("label", "L")
  router.delegate("list", is_row, "R")
  App { screen: Screen { parents }, router, thumb_id }
}

// Returns what has been heard since the last time, as do the calls below.
fn App.news(edit self) -> Text { replace(edit @screen.heard, []).join(", ") }

// Whatever is muted, the event keeps its target, and is neither stopped nor prevented.
fn App.dispatch(edit self, target: Text, event: Text = "") -> Text {
  @screen.targets.clear()
  expect @router.dispatch(edit @screen, target, event, handle) == Outcome {}
  expect @screen.targets.all(seen => seen == target)
  @news()
}

test "a muted node keeps its listeners, and one unmute undoes two mutes" {
  var app = new_app()
  app.router.mute("thumb")
  app.router.mute("thumb")
  expect app.dispatch("thumb") == "W"
  app.router.listen("thumb", "N")
  expect app.dispatch("thumb") == "W"
  app.router.unmute("thumb")
  expect app.dispatch("thumb") == "W, T, N"
  expect app.router.unlisten(app.thumb_id) and app.dispatch("thumb") == "W, N"
}

test "a muted panel silences what's in it, without muting that" {
  var app = new_app()
  app.router.mute("list")
  expect app.dispatch("label") == "W"
  expect app.router.is_muted("list") and not app.router.is_muted("label")
  app.router.unmute("label")
  expect app.dispatch("label") == "W"
  app.router.mute("label")
  app.router.unmute("list")
  expect app.dispatch("label") == "W, R1"
  app.router.unmute("label")
  expect app.dispatch("label") == "W, L, R1"
}

test "a silent node counts as failing a delegated listener's test" {
  var app = new_app()
  app.router.mute("row 1")
  expect app.dispatch("label") == "W"
  expect app.dispatch("row 2") == "W, R2"
  app.screen.parents["row 1"] = "row 2"
  expect app.dispatch("label") == "W, R2"
}

test "silence goes by where a node is now, and forgetting a node unmutes it" {
  var app = new_app()
  app.router.mute("list")
  app.screen.parents["label"] = "window"
  app.screen.parents["thumb"] = "list"
  expect app.dispatch("label") == "W, L"
  expect app.dispatch("thumb") == "W"
  app.router.forget("list")
  expect not app.router.is_muted("list") and app.dispatch("thumb") == "W, T"
}

test "a muted root silences everyone, and a follow-up goes by what's muted when it's dispatched" {
  var app = new_app()
  app.router.mute("window")
  expect app.dispatch("thumb") == ""
  app.router.post("thumb", "posted")
  app.router.unmute("window")
  (target, event) = app.router.next_posted() else panic("it was posted")
  expect app.dispatch(target, event) == "posted W, posted T"
}

test "a node stays muted when its last listener is removed" {
  var app = new_app()
  app.router.mute("thumb")
  expect app.router.unlisten(app.thumb_id) and app.router.is_muted("thumb")
  app.router.unmute("thumb")
  expect app.dispatch("thumb") == "W"
}

test "a handler's mute or unmute changes only later events" {
  var app = new_app()
  app.screen.reactions["W"] = :mute("list")
  expect app.dispatch("label") == "W, L, R1"
  app.screen.reactions["W"] = :unmute("list")
  expect app.dispatch("label") == "W"
  expect app.dispatch("label") == "W, L, R1"
}

test "a circle is refused even at or above a muted node" {
  var app = new_app()
  app.router.mute(each("label", "list"))
  app.screen.parents["window"] = "list"
  expect app.router.dispatch(edit app.screen, "label", "", handle) fails Cycle {}
}
