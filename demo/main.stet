// A turn of a strategy game. Orders go to ships by way of their fleets, which may intercept them,
// and the admiral's selection moves between ships as they sink.
import eventtree { Response, Router, Tracker, Visit }

// Each unit's name, with the name of the unit that commands it.
data Navy { commanders: Map<Text, Text> }

type Event = sail(Text) | scuttle | sunk(Text) | select | deselect
type Listener = blockade(Text) | keep_secret | write_log | signal
type NavyRouter = Router<Navy, Text, Event, Listener>

fn commander_of(navy: Navy, unit: Text) -> Text? { navy.commanders.get(unit) }
fn is_ship(_navy: Navy, unit: Text) -> Bool { unit.starts_with("HMS ") }

fn handle(
  edit _navy: Navy,
  edit _router: NavyRouter,
  event: Event,
  visit: Visit<Text, Listener>,
) -> Response {
  match (visit.listener, event) {
    (:blockade(harbor), :sail(destination)) if destination != harbor => {
      Console.print("{visit.node} holds {visit.subject} off {harbor}")
      return :prevent
    }
    (:keep_secret, :sail(_)) => return :stop
    (:write_log, :sail(destination)) =>
      Console.print("Log: {visit.target} ordered to {destination}")
    (:write_log, :sunk(ship)) => Console.print("Log: {visit.target} has lost {ship}")
    (:signal, :select) => Console.print("{visit.subject} is selected")
    (:signal, :deselect) => Console.print("{visit.subject} is no longer selected")
    else => {}
  }

  :proceed
}

// What an event does if no listener prevents it.
fn carry_out(edit navy: Navy, edit router: NavyRouter, unit: Text, event: Event) {
  match event {
    :sail(destination) => Console.print("{unit} sails for {destination}")
    :scuttle => {
      if navy.commanders.swap_remove(unit) is some(fleet) { router.post(fleet, :sunk(unit)) }
      router.forget(unit)
    }
    :sunk(_) | :select | :deselect => {}
  }
}

fn main() {
  var navy = Navy {
    commanders: Map.of_pairs([
      ("Blue Fleet", "Admiralty"),
      ("Red Fleet", "Admiralty"),
      ("HMS Gull", "Blue Fleet"),
      ("HMS Hawk", "Red Fleet"),
    ]),
  }

  var router = NavyRouter.new(commander_of)
  router.listen("Admiralty", :write_log)
  router.delegate("Admiralty", is_ship, :signal)
  router.delegate("Blue Fleet", is_ship, :blockade("Brest"), :capture)
  router.listen("Red Fleet", :keep_secret)

  var selection = Tracker<Text, Event, Listener>.new(:select, :deselect)
  selection.move_to(edit navy, edit router, "HMS Hawk", handle)

  router.post("HMS Gull", :sail("Cadiz"))  // It's prevented, but still reaches the log.
  router.post("HMS Hawk", :sail("Cadiz"))  // It's stopped before the log, but still carried out.
  router.post("HMS Hawk", :scuttle)
  while router.next_posted() is some((unit, event)) {
    outcome = router.dispatch(edit navy, unit, event, handle)
    if not outcome.is_prevented { carry_out(edit navy, edit router, unit, event) }
  }

  // Hawk is no longer in the tree, but it still gets its leave.
  selection.move_to(edit navy, edit router, "HMS Gull", handle)
  selection.clear(edit navy, edit router, handle)
}
