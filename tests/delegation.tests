import ./screen { ScreenRouter, click, is_named, new_screen, parent_of }

test "an ancestor hears only about descendants that pass its test" {
  var screen = new_screen(), router = ScreenRouter.new(parent_of)
  router.delegate("window", is_named(_, _, "row"), :answer(:proceed))
  screen.parents["row 3"] = "list"
  expect click(edit screen, edit router, "row 3") == "click row 3"
  expect click(edit screen, edit router, "button") == "click row 1"
  expect click(edit screen, edit router, "list") == ""
}

test "the subject is the passing node that's nearest to the target" {
  var screen = new_screen(), router = ScreenRouter.new(parent_of)
  router.delegate("list", is_named(_, _, "row"), :answer(:proceed))
  screen.parents["row 2"] = "button"
  expect click(edit screen, edit router, "row 2") == "click row 2"
}

test "a node isn't its own descendant, and nor are its ancestors" {
  var screen = new_screen(), router = ScreenRouter.new(parent_of)
  router.delegate("row 1", is_named(_, _, each("row", "list")), :say("heard"))
  expect click(edit screen, edit router, each("row 1", "button")) == ""
}

test "a delegated listener takes its turn at its own node" {
  var screen = new_screen(), router = ScreenRouter.new(parent_of)
  router.listen("button", :say("button"))
  router.listen("list", :say("before"), :capture)
  router.delegate("list", is_named(_, _, "button"), :answer(:stop), :capture)
  router.listen("list", :say("after"), :capture)
  expect click(edit screen, edit router, "button") == "before, click button, after"
}

test "a subject that's removed on the way still counts" {
  var screen = new_screen(), router = ScreenRouter.new(parent_of)
  router.listen("button", :remove("row 1"))
  router.delegate("list", is_named(_, _, "row"), :answer(:proceed))
  expect click(edit screen, edit router, "button") == "click button, click row 1"
}
