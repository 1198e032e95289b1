import eventtree { Cycle, Tracker }
import ./screen { Action, Refused, Screen, ScreenRouter, handle, is_named, new_screen, parent_of }

type App {
  screen: Screen = new_screen(),
  router: ScreenRouter = ScreenRouter.new(parent_of),
  tracker: Tracker<Text, Text, Action> = Tracker.new("enter", "leave"),
}

// Its listeners stop and prevent all that they can, which mustn't affect an enter or a leave.
fn watching(nodes: [Text]) -> App {
  var app = App {}
  for node in nodes { app.router.listen(node, :answer(:stop_and_prevent)) }
  app
}

fn App.point(edit self, target: Text) -> Text {
  @tracker.move_to(edit @screen, edit @router, target, handle)
  @screen.news()
}

fn App.clear(edit self) -> Text {
  @tracker.clear(edit @screen, edit @router, handle)
  @screen.news()
}

test "a move leaves from the inside out, and enters from the outside in" {
  var app = watching(["window", "list", "row 1", "row 2", "button"])
  expect app.point("button") == "enter window, enter list, enter row 1, enter button"
  expect app.point("button") == ""
  expect app.point("row 2") == "leave button, leave row 1, enter row 2"
  expect app.tracker.target() == "row 2"
  expect app.tracker.is_inside("list") and not app.tracker.is_inside("row 1")
  expect app.point("list") == "leave row 2"
  expect app.clear() == "leave list, leave window"
  expect app.clear() == "" and app.tracker.target() is none
}

test "a node that its own enter removes still gets its leave" {
  var app = watching(["button"])
  app.router.listen("row 1", :remove("row 1"))
  expect app.point("button") == "enter row 1, enter button"
  expect app.clear() == "leave button, leave row 1"
}

test "a delegated listener gets the leave of a node that no longer passes its test" {
  var app = App {}
  app.router.delegate("list", is_named(_, _, "row"), :answer(:proceed))
  expect app.point("button") == "enter row 1"
  app.screen.parents.swap_remove("row 1")
  expect app.point("row 2") == "leave row 1, enter row 2"
}

test "a node that has moved is left before it's entered again" {
  var app = watching(["menu", "row 1", "button"])
  expect app.point("button") == "enter row 1, enter button"
  app.screen.parents["button"] = "menu"
  expect app.point("button") == "leave button, leave row 1, enter menu, enter button"
}

test "a listener that missed the enter doesn't get the leave" {
  var app = App {}
  expect app.point("menu") == ""
  app.router.listen("menu", :answer(:proceed))
  expect app.point("list") == "" and app.point("menu") == "enter menu"
}

test "a hover and a focus don't disturb each other" {
  var app = watching(["menu"]), focus = Tracker<Text, Text, Action>.new("focus", "blur")
  focus.move_to(edit app.screen, edit app.router, "menu", handle)
  expect app.point("menu") == "focus menu, enter menu" and app.clear() == "leave menu"
  focus.clear(edit app.screen, edit app.router, handle)
  expect app.screen.news() == "blur menu"
}

test "a click's handler can move a focus that's kept beside the state" {
  var app = watching(["menu", "list"]), focus = Tracker<Text, Text, Action>.new("focus", "blur")
  for target in ["menu", "row 1"] {
    _ = app.router.dispatch(edit app.screen, target, "click", (screen, router, _, visit) => {
      focus.move_to(edit screen, edit router, visit.node, handle)
      :stop
    })
  }

  expect app.screen.news() == "focus menu, blur menu, focus list"
}

test "a handler's failure neither loses a leave nor repeats one" {
  var app = watching(["list", "button"])
  app.router.listen("row 1", :refuse)
  expect app.point("button") fails Refused {}
  expect app.clear() fails Refused {}
  expect app.clear() == "enter list, enter row 1, leave row 1, leave list"
}

test "a circle of parents refuses a move, but not a clear" {
  var app = watching(["list"])
  expect app.point("list") == "enter list"
  app.screen.parents["window"] = "list"
  expect app.point("menu") fails Cycle {}
  expect app.tracker.target() == "list" and app.clear() == "leave list"
}
