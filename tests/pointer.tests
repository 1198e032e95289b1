import eventtree { Click, Cycle, Outcome }
import ./screen { App, Refused, ScreenPointer, handle, new_app }

// Here the label has no listener, so a press on it is only heard further up.
fn app_without_l() -> App {
  var app = new_app()
  app.router.unlisten(app.ids["L"])
  app
}

test "a drag goes to the holders, wherever it leads" {
  var app = app_without_l()
  expect app.press("thumb") == "enter W, enter T, press W, press T"
  expect app.move("label") == "leave T, enter R1, move W, move T"
  expect app.screen.visits.last_items(2).all(visit => visit.target == "thumb")
  expect app.pointer.target() == "label" and app.pointer.pressed() == "thumb"
  expect app.release("label") == "release W, release T, click W"
  expect app.click?.node == "window" and app.pointer.pressed() is none
  expect app.move("label") == "move W, move R1"
}

test "a click lands on the deepest node that the two routes share" {
  var app = app_without_l()
  expect app.press("label") == "enter W, enter R1, press W, press R1"
  expect app.release("icon") == "release W, release R1, click W, click R1"
  expect app.click?.node == "row 1"
  expect app.release("icon") == "" and app.click is none
  expect app.press("label") == "press W, press R1"
  expect app.release("row 2") == "leave R1, enter R2, release W, release R1, click W"
  expect app.click?.node == "list"
}

test "a stop cuts short a press or a click, but not a drag or a release" {
  var app = app_without_l()
  app.react(["press W"], :answer(:stop))
  expect app.press("label") == "enter W, enter R1, press W" and app.outcome.is_stopped
  expect app.release("label") == "release W, click W, click R1"
  app.screen.reactions.clear()
  expect app.press("label") == "press W, press R1"
  app.react(["move W", "release W", "click W"], :answer(:stop))
  expect app.move("label") == "move W, move R1" and not app.outcome.is_stopped
  expect app.release("label") == "release W, release R1, click W"
  expect app.click == Click { node: "label", outcome: Outcome { is_stopped: true } }
}

test "preventing a press or a release prevents the click, and preventing a move doesn't" {
  var app = app_without_l()
  app.react(["press T"], :answer(:prevent))
  expect app.press("thumb") == "enter W, enter T, press W, press T"
  expect app.release("thumb") == "release W, release T" and app.click is none

  app.react(["release T"], :answer(:prevent))
  expect app.press("thumb") == "press W, press T"
  expect app.release("thumb") == "release W, release T" and app.click is none

  app.react(["move T"], :answer(:prevent))
  expect app.press("thumb") == "press W, press T"
  expect app.move("thumb") == "move W, move T" and app.outcome.is_prevented
  expect app.release("thumb") == "release W, release T, click W, click T"
}

test "a holder that's removed still hears the drag and the release" {
  var app = app_without_l()
  app.react(["press R1"], :replace_row)
  expect app.press("label") == "enter W, enter R1, press W, press R1"
  expect app.move("row 2") == "leave R1, move W, move R1"
  expect app.release("row 2") == "release W, release R1, click W, click N"
  expect app.click?.node == "list"
}

test "holders hear a drag and a cancel with the visits of the press" {
  var app = app_without_l()
  expect app.move("label") == "enter W, enter R1, move W, move R1"
  expect app.press("label") == "press W, press R1"
  pressed = copy app.screen.visits.last_items(2)
  expect app.move("thumb") == "leave R1, enter T, move W, move R1"
  expect app.screen.visits.last_items(2) == pressed
  expect app.pointer.is_inside("window") and not app.pointer.is_inside("list")
  expect app.cancel() == "cancel W, cancel R1" and app.screen.visits.last_items(2) == pressed
  expect app.move("thumb") == "move W, move T"
}

test "a press that nobody hears is still held" {
  var app = app_without_l()
  expect app.press("desktop") == "" and app.pointer.pressed() == "desktop"
  expect app.move("thumb") == "enter W, enter T"
}

test "another press, a clear and a cancel each end a press" {
  var app = app_without_l()
  expect app.press("thumb") == "enter W, enter T, press W, press T"
  expect app.press("label") == "cancel W, cancel T, leave T, enter R1, press W, press R1"
  expect app.clear() == "cancel W, cancel R1, leave R1, leave W"
  expect app.clear() == ""
  expect app.press("thumb") == "enter W, enter T, press W, press T"
  expect app.cancel() == "cancel W, cancel T"
  expect app.pointer.target() == "thumb" and app.pointer.pressed() is none
  expect app.release("thumb") == "" and app.click is none
}

test "a failed release or press leaves a cancel owed to each holder that had no release" {
  var app = app_without_l()
  expect app.press("thumb") == "enter W, enter T, press W, press T"
  app.react(["release W", "press W"], :refuse)
  expect app.release("thumb") fails Refused {}
  expect app.news() == "release W" and app.pointer.pressed() is none
  expect app.move("thumb") == "cancel T, move W, move T"
  expect app.press("thumb") fails Refused {}
  expect app.news() == "press W" and app.pointer.pressed() is none
  expect app.release("thumb") == "cancel W" and app.click is none
}

test "a press outlasts a refused release, and clicks by its route as it was" {
  var app = app_without_l()
  expect app.press("label") == "enter W, enter R1, press W, press R1"
  app.screen.parents["list"] = "row 2"
  expect app.release("row 2") fails Cycle {}
  expect app.news() == "" and app.pointer.target() == "label" and app.pointer.pressed() == "label"
  app.screen.parents["list"] = "window"
  app.screen.parents["row 1"] = "window"
  expect app.release("label") == "leave R1, release W, release R1, click W"
  expect app.click?.node == "window"
}

test "there's no click if the roots differ, even on the node that was pressed" {
  var app = app_without_l()
  _ = app.press("thumb")
  app.react(["release T"], :move("window", "desktop"))
  expect app.release("thumb") == "release W, release T" and app.click is none
}

test "a circle that the hover makes is only met by the click" {
  var app = app_without_l()
  _ = app.press("thumb")
  app.react(["enter R1"], :move("list", "label"))
  expect app.release("label") fails Cycle {}
  expect app.news() == "leave T, enter R1, release W, release T"
  expect app.pointer.pressed() is none and app.cancel() == ""
}

test "each step of a press sees what the ones before it changed" {
  var app = app_without_l()
  _ = app.press("thumb")
  app.screen.reactions["cancel T"] = :move("label", "row 2")
  app.screen.reactions["enter R2"] = :move("label", "thumb")
  expect app.press("label") == "cancel W, cancel T, leave T, enter R2, press W, press T"
}

test "a failure during a drag ends the press, and every holder is cancelled" {
  (failing, heard, rest) = each(
    ("leave T", "leave T", "enter R1, move W, move R1"),
    ("move W", "leave T, enter R1, move W", "move W, move R1"),
  )

  var app = app_without_l()
  _ = app.press("thumb")
  app.react([failing], :refuse)
  expect app.move("label") fails Refused {}
  expect app.news() == heard and app.pointer.pressed() is none
  app.screen.reactions.clear()
  expect app.move("label") == "cancel W, cancel T, {rest}"
}

test "a clear that fails on a cancel leaves the rest owed, even past a refused call" {
  var app = app_without_l()
  _ = app.press("thumb")
  app.react(["cancel W"], :refuse)
  expect app.clear() fails Refused {}
  expect app.news() == "cancel W" and app.pointer.target() == "thumb"

  app.screen.parents["window"] = "thumb"
  expect app.move("thumb") fails Cycle {}
  expect app.press("thumb") fails Cycle {}
  expect app.news() == "" and app.clear() == "cancel T, leave T, leave W"
}

test "pointers that share a router each have their own press" {
  var app = app_without_l(), finger = ScreenPointer.new("over", "out", "lost")
  _ = app.press("thumb")
  _ = finger.press(edit app.screen, edit app.router, "label", "touch", handle)
  expect app.news() == "over W, over R1, touch W, touch R1"
  expect app.move("row 2") == "leave T, enter R2, move W, move T"
  expect app.cancel() == "cancel W, cancel T" and finger.pressed() == "label"
  finger.clear(edit app.screen, edit app.router, handle)
  expect app.news() == "lost W, lost R1, out R1, out W"
}

test "a pointer that's overwritten sends nothing" {
  var app = app_without_l()
  _ = app.press("thumb")
  app.pointer = ScreenPointer.new("enter", "leave", "cancel")
  expect app.clear() == ""
}
