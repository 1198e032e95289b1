import eventtree { Cycle }
import ./screen { App, Refused, handle, new_app }

test "a muted node keeps its listeners, and one unmute undoes two mutes" {
  var app = new_app()
  app.router.mute("thumb")
  app.router.mute("thumb")
  expect app.dispatch("thumb") == "W"
  app.listen("thumb", "N")
  expect app.dispatch("thumb") == "W"
  app.router.unmute("thumb")
  expect app.dispatch("thumb") == "W, T, N"
  expect app.router.unlisten(app.ids["T"]) and app.dispatch("thumb") == "W, N"
}

test "a muted panel silences what's in it, without muting that" {
  var app = new_app()
  app.router.mute("list")
  expect app.dispatch("label") == "W"
  expect app.router.is_muted("list") and not app.router.is_muted("label")
  app.router.unmute("label")
  expect app.dispatch("label") == "W"
  app.router.mute("label")
  app.router.unmute("list")
  expect app.dispatch("label") == "W, R1"
  app.router.unmute("label")
  expect app.dispatch("label") == "W, L, R1"
}

test "a silent node counts as failing a delegated listener's test" {
  var app = new_app()
  app.router.mute("row 1")
  expect app.dispatch("label") == "W"
  expect app.dispatch("row 2") == "W, R2"
  app.screen.parents["row 1"] = "row 2"
  expect app.dispatch("label") == "W, R2"
}

test "silence goes by where a node is now, and forgetting a node unmutes it" {
  var app = new_app()
  app.router.mute("list")
  app.screen.parents["label"] = "window"
  app.screen.parents["thumb"] = "list"
  expect app.dispatch("label") == "W, L"
  expect app.dispatch("thumb") == "W"
  app.router.forget("list")
  expect not app.router.is_muted("list") and app.dispatch("thumb") == "W, T"
}

test "a muted root silences everyone, and a follow-up goes by what's muted when it's dispatched" {
  var app = new_app()
  app.router.mute("window")
  expect app.dispatch("thumb") == ""
  app.router.post("thumb", "posted")
  app.router.unmute("window")
  (target, event) = app.router.next_posted() else panic("it was posted")
  expect app.dispatch(target, event) == "posted W, posted T"
}

test "a node stays muted when its last listener is removed" {
  var app = new_app()
  app.router.mute("thumb")
  expect app.router.unlisten(app.ids["T"]) and app.router.is_muted("thumb")
  app.router.unmute("thumb")
  expect app.dispatch("thumb") == "W"
}

test "a handler's mute or unmute changes only later events" {
  var app = new_app()
  app.screen.reactions["W"] = :mute("list")
  expect app.dispatch("label") == "W, L, R1"
  app.screen.reactions["W"] = :unmute("list")
  expect app.dispatch("label") == "W"
  expect app.dispatch("label") == "W, L, R1"
}

test "a circle is refused even at or above a muted node" {
  var app = new_app()
  app.router.mute(each("label", "list"))
  app.screen.parents["window"] = "list"
  expect app.router.dispatch(edit app.screen, "label", "", handle) fails Cycle {}
}

test "a tracker goes into silent nodes, and nobody hears of them" {
  var app = new_app()
  app.router.mute("row 1")
  expect app.track("label") == "enter W"
  expect app.tracker.target() == "label" and app.tracker.is_inside("row 1")
  expect app.track("row 2") == "enter R2"
  expect app.clear() == "leave R2, leave W"
}

test "a silent node is still pressed, but its parent is clicked" {
  var app = new_app()
  app.router.mute("thumb")
  expect app.press("thumb") == "enter W, press W" and app.pointer.pressed() == "thumb"
  expect app.move("thumb") == "move W"
  expect app.release("thumb") == "release W, click W" and app.click?.node == "window"
  expect app.clear() == "leave W"
}

test "a node that falls silent still hears the leave that it's owed" {
  var app = new_app()
  expect app.track("label") == "enter W, enter R1, enter L"
  app.router.mute("window")
  expect app.track("label") == ""
  expect app.track("icon") == "leave L"
  expect app.track("label") == ""
  expect app.clear() == "leave R1, leave W"
}

test "a holder that falls silent still hears a cancel, but no release or click" {
  var app = new_app()
  app.screen.reactions["press T"] = :mute("thumb")
  expect app.press("thumb") == "enter W, enter T, press W, press T"
  expect app.release("thumb") == "release W, cancel T, click W" and app.click?.node == "window"
  app.router.unmute("thumb")
  expect app.press("thumb") == "press W, press T"
  expect app.clear() == "cancel W, cancel T, leave T, leave W"
}

test "a node that's unmuted hears its enter late, but no end of a press that it missed" {
  var app = new_app()
  app.router.mute("thumb")
  expect app.press("thumb") == "enter W, press W"
  app.router.unmute("thumb")
  expect app.move("thumb") == "enter T, move W"
  expect app.release("thumb") == "release W, click W"
  expect app.clear() == "leave T, leave W"
}

test "a mute during the hover changes the press, and not the hover's other enters" {
  var app = new_app()
  app.screen.reactions["enter W"] = :mute("thumb")
  expect app.press("thumb") == "enter W, enter T, press W"
}

fn app_with_label_pressed() -> App {
  var app = new_app()
  expect app.press("label") == "enter W, enter R1, enter L, press W, press L, press R1"
  app
}

test "a holder misses a drag's moves while its node or its subject is silent" {
  (muted, heard) = each(
    ("thumb", "move W, move L, move R1"),
    ("label", "move W, move R1"),
    ("row 1", "move W"),
    ("window", ""),
  )

  var app = app_with_label_pressed()
  app.router.mute(muted)
  expect app.move("label") == heard and app.pointer.pressed() == "label"
  app.router.unmute(muted)
  expect app.move("label") == "move W, move L, move R1"
}

test "a holder's silence goes by where it is now, and not by where it was pressed" {
  (muted, heard) = each(("thumb", "move W"), ("list", "move W, move L"))
  var app = app_with_label_pressed()
  _ = app.move("window")
  app.screen.parents["row 1"] = "thumb"
  app.router.mute(muted)
  expect app.move("window") == heard
}

test "a circle above a holder doesn't fail a drag, and silences it only if it has a muted node" {
  (muted, heard) = each(("thumb", "move W, move L, move R1"), ("row 2", "move W"))
  var app = app_with_label_pressed()
  _ = app.move("window")
  app.screen.parents["list"] = "row 2"
  app.router.mute(muted)
  expect app.move("window") == heard
}

test "who hears a drag's move is fixed after its hover, and before the first holder hears it" {
  var app = app_with_label_pressed()
  app.screen.reactions["leave L"] = :mute("label")
  app.screen.reactions["move W"] = :mute("list")
  expect app.move("icon") == "leave L, move W, move R1"
  expect app.move("icon") == "move W"
}

test "a node that was silent when it was entered gets its enters once, at a later move" {
  var app = new_app()
  app.router.mute("list")
  app.router.mute("label")
  expect app.track("label") == "enter W"
  app.router.unmute("list")
  expect app.news() == "" and app.track("label") == "enter R1"
  app.router.unmute("label")
  expect app.track("label") == "enter L"
  expect app.track("label") == ""
  app.router.mute("row 1")
  expect app.track("label") == ""
  app.router.unmute("row 1")
  expect app.track("label") == ""
  expect app.clear() == "leave L, leave R1, leave W"
}

test "late enters come with a new target's, but only for nodes that are still on the route" {
  var app = new_app()
  app.router.mute("list")
  expect app.track("row 1") == "enter W"
  app.router.unmute("list")
  expect app.track("label") == "enter R1, enter L"
  expect app.clear() == "leave L, leave R1, leave W"
  app.router.mute("row 1")
  expect app.track("label") == "enter W"
  app.router.unmute("row 1")
  expect app.track("row 2") == "enter R2"
}

test "a late enter that fails leaves the tracker above that node" {
  var app = new_app()
  app.router.mute("row 1")
  expect app.track("label") == "enter W"
  app.router.unmute("row 1")
  app.screen.reactions["enter R1"] = :refuse
  expect app.track("label") fails Refused {}
  expect app.news() == "enter R1" and app.tracker.target() == "list"
  app.screen.reactions.clear()
  expect app.track("label") == "leave R1, enter R1, enter L"
  expect app.clear() == "leave L, leave R1, leave W"
}

test "a pointer's hover sends late enters, to the listeners as they are now" {
  var app = new_app()
  app.router.mute("thumb")
  expect app.move("thumb") == "enter W, move W"
  app.router.unlisten(app.ids["T"])
  app.listen("thumb", "N")
  app.router.unmute("thumb")
  expect app.move("thumb") == "enter N, move W, move N"
  expect app.clear() == "leave N, leave W"
}

test "a click goes to the deepest node above the muted ones, if there is one" {
  var app = new_app()
  app.router.mute("label")
  expect app.press("label") == "enter W, enter R1, press W, press R1"
  expect app.pointer.pressed() == "label"
  expect app.release("label") == "release W, release R1, click W, click R1"
  expect app.click?.node == "row 1"
  expect app.screen.visits.last_items(2).map(visit => visit.target) == ["row 1", "row 1"]
  app.router.mute("window")
  expect app.press("label") == ""
  expect app.release("label") == "" and app.click is none
}

test "a node that was pressed while it was muted isn't clicked once it's unmuted" {
  var app = new_app()
  app.router.mute("thumb")
  expect app.press("thumb") == "enter W, press W"
  app.router.unmute("thumb")
  expect app.release("thumb") == "enter T, release W, click W" and app.click?.node == "window"
  expect app.press("thumb") == "press W, press T"
  expect app.release("thumb") == "release W, release T, click W, click T"
    and app.click?.node == "thumb"
}

test "a mute that's undone during a drag doesn't move the click, but one during the release does" {
  var app = new_app()
  expect app.press("thumb") == "enter W, enter T, press W, press T"
  app.router.mute("thumb")
  expect app.move("thumb") == "move W"
  app.router.unmute("thumb")
  expect app.release("thumb") == "release W, release T, click W, click T"
    and app.click?.node == "thumb"
  expect app.press("thumb") == "press W, press T"
  app.screen.reactions["release W"] = :mute("thumb")
  expect app.release("thumb") == "release W, release T, click W" and app.click?.node == "window"
}

test "a mute moves the click only if it's there when the press, the release or the click begins" {
  (muted_on, unmuted_on, clicked) = each(
    ("enter W", "enter L", "row 1"),
    ("enter L", "press W", "list"),
    ("press W", "leave L", "row 1"),
    ("leave L", "release W", "list"),
    ("release W", "release L", "row 1"),
    ("release L", "click W", "list"),
    ("click W", "click R1", "row 1"),
  )

  var app = new_app()
  app.screen.reactions[muted_on] = :mute("row 1")
  app.screen.reactions[unmuted_on] = :unmute("row 1")
  _ = app.press("label")
  _ = app.release("icon")
  expect app.click?.node == clicked and not app.router.is_muted("row 1")
}

test "a circle that a release makes is refused, even if muting leaves nothing to click" {
  var app = new_app()
  expect app.press("thumb") == "enter W, enter T, press W, press T"
  app.screen.reactions["release W"] = :mute("window")
  app.screen.reactions["release T"] = :move("window", "thumb")
  expect app.release("thumb") fails Cycle {}
}

test "a silent holder hears a cancel in place of its release, and its response is ignored" {
  var app = app_with_label_pressed()
  if each(false, true) {
    app.screen.reactions["cancel L"] = :unmute_and_prevent("row 1")
  }

  app.router.mute("row 1")
  expect app.release("label") == "release W, cancel L, cancel R1, click W"
    and app.click?.node == "list"
  expect app.clear() == "leave L, leave R1, leave W"
}

test "a holder that isn't silent can still prevent the click, after another's cancel" {
  var app = app_with_label_pressed()
  app.screen.reactions["release R1"] = :unmute_and_prevent("label")
  app.router.mute("label")
  expect app.release("label") == "release W, cancel L, release R1" and app.click is none
}

test "who hears a cancel is fixed after the release's hover, by where each holder is then" {
  var app = app_with_label_pressed()
  app.router.mute("thumb")
  app.screen.reactions["leave L"] = :move("label", "thumb")
  app.screen.reactions["release W"] = :unmute("thumb")
  expect app.release("icon") == "leave L, release W, cancel L, release R1, click W, click R1"
}

test "a cancel that fails in a release isn't repeated, and the later holders are owed theirs" {
  var app = app_with_label_pressed()
  app.screen.reactions["cancel L"] = :refuse
  app.router.mute("label")
  expect app.release("label") fails Refused {}
  expect app.news() == "release W, cancel L"
  expect app.clear() == "cancel R1, leave L, leave R1, leave W"
}
