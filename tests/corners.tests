// Corners of the rules that README.md and NOTES.md give, which a tidier design could easily change.
import ./screen { ScreenPointer, is_named, new_app }

test "an enter reaches delegated listeners from the root down, and then the node's own" {
  var app = new_app()
  app.listen("row 1", "A")
  app.listen("row 1", "B", :capture)
  app.router.delegate("window", is_named(_, _, "row"), :named("D"))
  expect app.track("row 1") == "enter W, enter D1, enter R1, enter A, enter B"
  expect app.dispatch("row 1") == "W, B, A, R1, D1"
  expect app.clear() == "leave B, leave A, leave R1, leave D1, leave W"
}

test "adding the same listener twice makes two listeners" {
  var app = new_app()
  first = app.ids["T"]
  app.listen("thumb", "T")
  expect app.press("thumb") == "enter W, enter T, enter T, press W, press T, press T"
  expect app.router.unlisten(first)
  expect app.release("thumb") == "release W, release T, release T, click W, click T"
  expect app.clear() == "leave T, leave T, leave W"
}

test "forgetting a node leaves its follow-ups and its descendants alone" {
  var app = new_app()
  app.listen("row 1", "A")
  for target in ["label", "row 1"] { app.router.post(target, "") }
  app.screen.parents.swap_remove("row 1")
  app.router.forget("row 1")
  expect app.router.next_posted() == ("label", "") and app.dispatch("label") == "L"
  expect app.router.next_posted() == ("row 1", "") and app.dispatch("row 1") == ""
  expect app.router.next_posted() is none
}

test "a new node that takes a pressed node's id gets its click" {
  var app = new_app()
  expect app.press("label") == "enter W, enter R1, enter L, press W, press L, press R1"
  app.router.forget("label")
  app.listen("label", "N")
  expect app.release("label") == "release W, release L, release R1, click W, click N, click R1"
  expect app.click?.node == "label"
}

test "cancelling the press first keeps its click from a new node with that id" {
  var app = new_app()
  _ = app.press("label")
  expect app.cancel() == "cancel W, cancel L, cancel R1"
  app.router.forget("label")
  app.listen("label", "N")
  expect app.release("label") == "" and app.click is none
}

test "forgetting a muted holder lets it hear the drag again" {
  var app = new_app()
  expect app.press("thumb") == "enter W, enter T, press W, press T"
  app.router.mute("thumb")
  expect app.move("window") == "leave T, move W"
  app.screen.parents.swap_remove("thumb")
  app.router.forget("thumb")
  expect app.move("window") == "move W, move T"
  expect app.release("window") == "release W, release T, click W" and app.click?.node == "window"
}

test "each of two pointers goes by what was muted at its own press" {
  var app = new_app(), other = ScreenPointer.new("enter", "leave", "cancel")
  expect app.press("thumb") == "enter W, enter T, press W, press T"

  swap(edit app.pointer, edit other)
  app.router.mute("thumb")
  expect app.press("thumb") == "enter W, press W"
  app.router.unmute("thumb")
  expect app.release("thumb") == "enter T, release W, click W" and app.click?.node == "window"

  swap(edit app.pointer, edit other)
  expect app.release("thumb") == "release W, release T, click W, click T"
  expect app.click?.node == "thumb"
}

test "a circle above the holders doesn't fail a release, and silences them only if it's muted" {
  (muted, heard) = each(
    ("row 2", "release W, cancel L, cancel R1, click W"),
    ("thumb", "release W, release L, release R1, click W"),
  )

  var app = new_app()
  expect app.press("label") == "enter W, enter R1, enter L, press W, press L, press R1"
  expect app.move("window") == "leave L, leave R1, move W, move L, move R1"
  app.screen.parents["list"] = "row 2"
  app.router.mute(muted)
  expect app.release("window") == heard and app.click?.node == "window"
}

test "a restored copy of a router gives out the same ids again" {
  var app = new_app()
  saved = copy app.router
  app.listen("icon", "A")
  app.router = saved
  app.listen("icon", "B")
  expect app.dispatch("icon") == "W, B, R1"
  expect app.router.unlisten(app.ids["A"]) and app.dispatch("icon") == "W, R1"
}
