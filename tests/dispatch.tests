import eventtree { Cycle, Outcome, Response }
import ./screen { Refused, ScreenRouter, click, handle, new_screen, parent_of }

test "an event goes down to its target and back up, and nowhere else" {
  var screen = new_screen(), router = ScreenRouter.new(parent_of)
  for node in ["button", "menu", "window", "row 2", "row 1"] {
    router.listen(node, :say("up {node}"))
    router.listen(node, :say("down {node}"), :capture)
  }

  expect click(edit screen, edit router, "row 1") == "down window, down row 1, up row 1, up window"
}

test "an event that nobody hears keeps its default" {
  var screen = new_screen(), router = ScreenRouter.new(parent_of)
  expect router.dispatch(edit screen, "nowhere", "click", handle) == Outcome {}
}

test "stopping and preventing are independent" {
  (response, is_stopped, is_prevented) = each(
    (Response.proceed, false, false),
    (Response.stop, true, false),
    (Response.prevent, false, true),
    (Response.stop_and_prevent, true, true),
  )

  var screen = new_screen(), router = ScreenRouter.new(parent_of)
  router.listen("button", :answer(response))
  router.listen("window", :say("window"))
  outcome = router.dispatch(edit screen, "button", "click", handle)
  expect outcome == Outcome { is_stopped, is_prevented }
  expect screen.heard.has("window") == not is_stopped
}

test "a stop lets the node finish its phase, and nothing more" {
  var screen = new_screen(), router = ScreenRouter.new(parent_of)
  router.listen("button", :say("up"))
  router.listen("button", :answer(:stop), :capture)
  router.listen("button", :answer(:prevent), :capture)
  router.listen("button", :say("last"), :capture)
  outcome = router.dispatch(edit screen, "button", "click", handle)
  expect outcome == Outcome { is_stopped: true, is_prevented: true }
  expect screen.news() == "click button, click button, last"
}

test "removing a node affects only later events" {
  var screen = new_screen(), router = ScreenRouter.new(parent_of)
  router.listen("window", :remove("row 1"), :capture)
  for node in ["button", "row 1", "list"] { router.listen(node, :say(node)) }
  expect click(edit screen, edit router, "button") == "click window, button, row 1, list"
  expect click(edit screen, edit router, "button") == "button"
}

test "moving a node affects only later events" {
  var screen = new_screen(), router = ScreenRouter.new(parent_of)
  router.listen("button", :move("button", "menu"))
  for node in ["menu", "list"] { router.listen(node, :say(node)) }
  expect click(edit screen, edit router, "button") == "click button, list"
  expect click(edit screen, edit router, "button") == "click button, menu"
}

test "a listener can add another and remove itself, for later events" {
  var screen = new_screen(), router = ScreenRouter.new(parent_of)
  router.listen("button", :once)
  router.listen("list", :add_listener("window"))
  expect click(edit screen, edit router, "button") == "click button, click list"
  expect click(edit screen, edit router, "button") == "click list, new"
}

test "a circle of parents is refused before anyone hears the event" {
  var screen = new_screen(), router = ScreenRouter.new(parent_of)
  screen.parents["list"] = "list"
  router.listen("button", :say("button"))
  expect router.dispatch(edit screen, "button", "click", handle) fails Cycle {}
  expect screen.news() == ""
}

test "a handler's failure ends the event, and keeps what was done" {
  var screen = new_screen(), router = ScreenRouter.new(parent_of)
  router.listen("list", :refuse)
  for node in ["button", "window"] { router.listen(node, :say(node)) }
  expect router.dispatch(edit screen, "button", "click", handle) fails Refused {}
  expect screen.news() == "button, click list"
}
