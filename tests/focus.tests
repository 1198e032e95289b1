// Passes a focus on, and keeps trackers in the places where a program might.
import eventtree { Response, Router, Tracker, Visit }

type Focus = Tracker<Text, Text, ()>

// A form holds trackers, so it can't be copied. Its router still can.
type Form { heard: List<Text> = [], next_focus: Text? = none, trackers: List<Focus> = [] }
type FormRouter = Router<Form, Text, Text, ()>

fn parent_of(_form: Form, node: Text) -> Text? {
  if node != "window" { "window" } else { none }
}

fn new_router() -> FormRouter {
  var router = FormRouter.new(parent_of)
  for node in ["menu", "label", "field"] { router.listen(node, ()) }
  router
}

fn handle(
  edit form: Form,
  edit _router: FormRouter,
  event: Text,
  visit: Visit<Text, ()>,
) -> Response {
  form.heard.push("{event} {visit.node}")
  if event == "focus" and visit.node == "label" { form.next_focus = "field" }
  :proceed
}

fn Form.news(edit self) -> Text { replace(edit @heard, []).join(", ") }

fn cleared(take tracker: Focus, edit form: Form, edit router: FormRouter) -> Focus {
  tracker.clear(edit form, edit router, handle)
  tracker
}

test "an enter passes the focus on by noting the next target in the state" {
  var form = Form {}, router = new_router(), focus = Focus.new("focus", "blur")
  for target in ["menu", "label"] {
    form.next_focus = target
    while form.next_focus.take() is some(next) {
      focus.move_to(edit form, edit router, next, handle)
    }
  }

  focus.clear(edit form, edit router, handle)
  expect form.news() == "focus menu, blur menu, focus label, blur label, focus field, blur field"
}

test "a tracker can be kept in a list, and handed on with the leaves that it owes" {
  var form = Form {}, router = new_router()
  var trackers: List<Focus> = [Focus.new("focus", "blur"), Focus.new("enter", "leave")]
  for edit tracker in trackers { tracker.move_to(edit form, edit router, "menu", handle) }
  expect form.news() == "focus menu, enter menu"

  var first = cleared(trackers.remove(0), edit form, edit router)
  expect form.news() == "blur menu"
  first.clear(edit form, edit router, handle)
  expect form.news() == ""
  trackers[0].clear(edit form, edit router, handle)
  expect form.news() == "leave menu"
}

test "a tracker that's swapped in owes its own leaves, and one that's overwritten sends none" {
  var form = Form {}, router = new_router(), focus = Focus.new("focus", "blur")
  focus.move_to(edit form, edit router, "menu", handle)
  form.trackers.push(replace(edit focus, Focus.new("focus", "blur")))
  focus.move_to(edit form, edit router, "field", handle)
  expect form.news() == "focus menu, focus field"

  focus = form.trackers.remove(0)
  focus.clear(edit form, edit router, handle)
  expect form.news() == "blur menu"
}

test "a copy of a router keeps its own listeners and posted events" {
  var form = Form {}, original = new_router()
  original.post("field", "click")
  var duplicate = copy original
  original.forget("field")
  expect original.next_posted() == ("field", "click")

  (target, event) = try duplicate.next_posted()
  expect (target, event) == ("field", "click") and duplicate.next_posted() is none
  _ = duplicate.dispatch(edit form, target, event, handle)
  expect form.news() == "click field"
  _ = original.dispatch(edit form, target, event, handle)
  expect form.news() == ""
}
