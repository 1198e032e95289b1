import eventtree { Cycle }
import ./screen { App, Refused, ScreenTracker, handle, is_named }

// Its listeners stop and prevent all that they can, which mustn't affect an enter or a leave.
fn watching(nodes: [Text]) -> App {
  var app = App {}
  for node in nodes { app.router.listen(node, :answer(:stop_and_prevent)) }
  app
}

test "a move leaves from the inside out, and enters from the outside in" {
  var app = watching(["window", "list", "row 1", "row 2", "label"])
  expect app.track("label") == "enter window, enter list, enter row 1, enter label"
  expect app.track("label") == ""
  expect app.track("row 2") == "leave label, leave row 1, enter row 2"
  expect app.tracker.target() == "row 2"
  expect app.tracker.is_inside("list") and not app.tracker.is_inside("row 1")
  expect app.track("list") == "leave row 2"
  expect app.clear() == "leave list, leave window"
  expect app.clear() == "" and app.tracker.target() is none
}

test "a node that its own enter removes still gets its leave" {
  var app = watching(["label"])
  app.router.listen("row 1", :remove("row 1"))
  expect app.track("label") == "enter row 1, enter label"
  expect app.clear() == "leave label, leave row 1"
}

test "a delegated listener gets the leave of a node that no longer passes its test" {
  var app = App {}
  app.router.delegate("list", is_named(_, _, "row"), :answer(:proceed))
  expect app.track("label") == "enter row 1"
  app.screen.parents.swap_remove("row 1")
  expect app.track("row 2") == "leave row 1, enter row 2"
}

test "a node that has moved is left before it's entered again" {
  var app = watching(["thumb", "row 1", "label"])
  expect app.track("label") == "enter row 1, enter label"
  app.screen.parents["label"] = "thumb"
  expect app.track("label") == "leave label, leave row 1, enter thumb, enter label"
}

test "a listener that missed the enter doesn't get the leave" {
  var app = App {}
  expect app.track("thumb") == ""
  app.router.listen("thumb", :answer(:proceed))
  expect app.track("list") == "" and app.track("thumb") == "enter thumb"
}

test "a hover and a focus don't disturb each other" {
  var app = watching(["thumb"]), focus = ScreenTracker.new("focus", "blur")
  focus.move_to(edit app.screen, edit app.router, "thumb", handle)
  expect app.track("thumb") == "focus thumb, enter thumb" and app.clear() == "leave thumb"
  focus.clear(edit app.screen, edit app.router, handle)
  expect app.screen.news() == "blur thumb"
}

test "a click's handler can move a focus that's kept beside the state" {
  var app = watching(["thumb", "list"]), focus = ScreenTracker.new("focus", "blur")
  for target in ["thumb", "row 1"] {
    _ = app.router.dispatch(edit app.screen, target, "click", (screen, router, _, visit) => {
      focus.move_to(edit screen, edit router, visit.node, handle)
      :stop
    })
  }

  expect app.screen.news() == "focus thumb, blur thumb, focus list"
}

test "a handler's failure neither loses a leave nor repeats one" {
  var app = watching(["list", "label"])
  app.router.listen("row 1", :refuse)
  expect app.track("label") fails Refused {}
  expect app.clear() fails Refused {}
  expect app.clear() == "enter list, enter row 1, leave row 1, leave list"
}

test "a circle of parents refuses a move, but not a clear" {
  var app = watching(["list"])
  expect app.track("list") == "enter list"
  app.screen.parents["window"] = "list"
  expect app.track("thumb") fails Cycle {}
  expect app.tracker.target() == "list" and app.clear() == "leave list"
}
