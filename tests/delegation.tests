import ./screen { ScreenRouter, click, is_named, new_screen, parent_of }

test "an ancestor hears only about descendants that pass its test" {
  var screen = new_screen(), router = ScreenRouter.new(parent_of)
  router.delegate("window", is_named(_, _, "row"), :answer(:proceed))
  screen.parents["row 3"] = "list"
  expect click(edit screen, edit router, "row 3") == "click row 3"
  expect click(edit screen, edit router, "label") == "click row 1"
  expect click(edit screen, edit router, "list") == ""
}

test "the subject is the passing node that's nearest to the target" {
  var screen = new_screen(), router = ScreenRouter.new(parent_of)
  router.delegate("list", is_named(_, _, "row"), :answer(:proceed))
  screen.parents["row 2"] = "label"
  expect click(edit screen, edit router, "row 2") == "click row 2"
}

test "a node isn't its own descendant, and nor are its ancestors" {
  var screen = new_screen(), router = ScreenRouter.new(parent_of)
  router.delegate("row 1", is_named(_, _, each("row", "list")), :say("heard"))
  expect click(edit screen, edit router, each("row 1", "label")) == ""
}

test "a delegated listener takes its turn at its own node" {
  var screen = new_screen(), router = ScreenRouter.new(parent_of)
  router.listen("label", :say("label"))
  router.listen("list", :say("before"), :capture)
  router.delegate("list", is_named(_, _, "label"), :answer(:stop), :capture)
  router.listen("list", :say("after"), :capture)
  expect click(edit screen, edit router, "label") == "before, click label, after"
}

test "a subject that's removed on the way still counts" {
  var screen = new_screen(), router = ScreenRouter.new(parent_of)
  router.listen("label", :remove("row 1"))
  router.delegate("list", is_named(_, _, "row"), :answer(:proceed))
  expect click(edit screen, edit router, "label") == "click label, click row 1"
}
