import eventtree { Cycle, Outcome, Response }
import ./screen { Refused, ScreenRouter, click, handle, new_screen, parent_of }

test "an event goes down to its target and back up, and nowhere else" {
  var screen = new_screen(), router = ScreenRouter.new(parent_of)
  for node in ["label", "thumb", "window", "row 2", "row 1"] {
    router.listen(node, :say("up {node}"))
    router.listen(node, :say("down {node}"), :capture)
  }

  expect click(edit screen, edit router, "row 1") == "down window, down row 1, up row 1, up window"
}

test "an event that nobody hears keeps its default" {
  var screen = new_screen(), router = ScreenRouter.new(parent_of)
  expect router.dispatch(edit screen, "nowhere", "click", handle) == Outcome {}
}

test "stopping and preventing are independent" {
  (response, is_stopped, is_prevented) = each(
    (Response.proceed, false, false),
    (Response.stop, true, false),
    (Response.prevent, false, true),
    (Response.stop_and_prevent, true, true),
  )

  var screen = new_screen(), router = ScreenRouter.new(parent_of)
  router.listen("label", :answer(response))
  router.listen("window", :say("window"))
  outcome = router.dispatch(edit screen, "label", "click", handle)
  expect outcome == Outcome { is_stopped, is_prevented }
  expect screen.heard.has("window") == not is_stopped
}

test "a stop lets the node finish its phase, and nothing more" {
  var screen = new_screen(), router = ScreenRouter.new(parent_of)
  router.listen("label", :say("up"))
  router.listen("label", :answer(:stop), :capture)
  router.listen("label", :answer(:prevent), :capture)
  router.listen("label", :say("last"), :capture)
  outcome = router.dispatch(edit screen, "label", "click", handle)
  expect outcome == Outcome { is_stopped: true, is_prevented: true }
  expect screen.news() == "click label, click label, last"
}

test "removing a node affects only later events" {
  var screen = new_screen(), router = ScreenRouter.new(parent_of)
  router.listen("window", :remove("row 1"), :capture)
  for node in ["label", "row 1", "list"] { router.listen(node, :say(node)) }
  expect click(edit screen, edit router, "label") == "click window, label, row 1, list"
  expect click(edit screen, edit router, "label") == "label"
}

test "moving a node affects only later events" {
  var screen = new_screen(), router = ScreenRouter.new(parent_of)
  router.listen("label", :move("label", "thumb"))
  for node in ["thumb", "list"] { router.listen(node, :say(node)) }
  expect click(edit screen, edit router, "label") == "click label, list"
  expect click(edit screen, edit router, "label") == "click label, thumb"
}

test "a listener can add another and remove itself, for later events" {
  var screen = new_screen(), router = ScreenRouter.new(parent_of)
  router.listen("label", :once)
  router.listen("list", :add_listener("window"))
  expect click(edit screen, edit router, "label") == "click label, click list"
  expect click(edit screen, edit router, "label") == "click list, new"
}

test "a circle of parents is refused before anyone hears the event" {
  var screen = new_screen(), router = ScreenRouter.new(parent_of)
  screen.parents["list"] = "list"
  router.listen("label", :say("label"))
  expect router.dispatch(edit screen, "label", "click", handle) fails Cycle {}
  expect screen.news() == ""
}

test "a handler's failure ends the event, and keeps what was done" {
  var screen = new_screen(), router = ScreenRouter.new(parent_of)
  router.listen("list", :refuse)
  for node in ["label", "window"] { router.listen(node, :say(node)) }
  expect router.dispatch(edit screen, "label", "click", handle) fails Refused {}
  expect screen.news() == "label, click list"
}
