import ./screen {
  Refused, ScreenRouter, ScreenTracker, click, handle, is_named, new_screen, parent_of,
}

test "follow-ups wait for the current event, and go first in, first out" {
  var screen = new_screen(), router = ScreenRouter.new(parent_of)
  router.listen("label", :post("thumb"))
  router.listen("row 1", :post("row 2"))
  router.listen("thumb", :post("window"))
  router.listen("row 2", :answer(:stop))
  router.post("label", "click")
  while router.next_posted() is some((target, event)) {
    _ = router.dispatch(edit screen, target, event, handle)
    screen.heard.push("done {target}")
  }

  expect screen.heard == [
    "click label", "click row 1", "done label",
    "posted thumb", "done thumb",
    "posted row 2", "done row 2",
    "done window",
  ]
}

test "a follow-up takes the route that its target has by then" {
  var screen = new_screen(), router = ScreenRouter.new(parent_of)
  router.listen("list", :post("row 2"))
  router.listen("list", :move("row 2", "thumb"))
  router.listen("thumb", :say("thumb"))
  expect click(edit screen, edit router, "list") == "click list, click list"
  (target, event) = try router.next_posted()
  _ = router.dispatch(edit screen, target, event, handle)
  expect screen.news() == "thumb" and router.next_posted() is none
}

test "a handler can dispatch at once, and a stop there doesn't stop its own event" {
  var screen = new_screen(), router = ScreenRouter.new(parent_of)
  router.listen("label", :echo("thumb"))
  router.listen("thumb", :answer(:stop_and_prevent))
  router.listen("window", :say("window"))
  outcome = router.dispatch(edit screen, "label", "click", handle)
  expect not outcome.is_stopped and not outcome.is_prevented
  expect screen.news() == "click label, echo thumb, window"
}

test "a follow-up outlasts every other call, even one that fails" {
  var screen = new_screen(), router = ScreenRouter.new(parent_of)
  var tracker = ScreenTracker.new("enter", "leave")
  router.post("thumb", "first")
  router.unlisten(router.delegate("list", is_named(_, _, "row"), :once))
  router.forget("thumb")
  router.listen("row 2", :post("row 1"))
  router.listen("row 2", :refuse)
  expect click(edit screen, edit router, "row 2") fails Refused {}
  expect tracker.move_to(edit screen, edit router, "row 2", handle) fails Refused {}
  expect tracker.clear(edit screen, edit router, handle) fails Refused {}
  tracker.clear(edit screen, edit router, handle)

  // The listener posts for the click, the enter and the leave.
  expect router.next_posted() == ("thumb", "first")
  for _ in 0..3 { expect router.next_posted() == ("row 1", "posted") }
  expect router.next_posted() is none
}
