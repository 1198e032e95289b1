// A turn of a strategy game. Orders go to ships by way of their fleets, which may intercept them,
// and the admiral's selection moves between ships as they sink. He then drags a ship on his chart.
import eventtree { Pointer, Response, Router, Tracker, Visit }

// Each unit's name, with the name of the unit that commands it.
data Navy { commanders: Map<Text, Text> }

type Gesture = enter | leave | press | move | release | cancel | click
type Event = sail(Text) | scuttle | sunk(Text) | select | deselect | hand(Gesture)
type Listener = blockade(Text) | keep_secret | write_log | signal
type NavyRouter = Router<Navy, Text, Event, Listener>

fn commander_of(navy: Navy, unit: Text) -> Text? { navy.commanders.get(unit) }
fn is_ship(_navy: Navy, unit: Text) -> Bool { unit.starts_with("HMS ") }

fn handle(
  edit _navy: Navy,
  edit _router: NavyRouter,
  event: Event,
  visit: Visit<Text, Listener>,
) -> Response {
  match (visit.listener, event) {
    (:blockade(harbor), :sail(destination)) if destination != harbor => {
      Console.print("{visit.node} holds {visit.subject} off {harbor}")
      return :prevent
    }
    (:keep_secret, :sail(_)) => return :stop
    (:write_log, :sail(destination)) =>
      Console.print("Log: {visit.target} ordered to {destination}")
    (:write_log, :sunk(ship)) => Console.print("Log: {visit.target} has lost {ship}")
    (:signal, :select) => Console.print("{visit.subject} is selected")
    (:signal, :deselect) => Console.print("{visit.subject} is no longer selected")
    (:signal, :hand(:press)) => Console.print("{visit.subject} is picked up")
    (:signal, :hand(:move)) => Console.print("{visit.subject} feels the hand move")
    (:signal, :hand(:release | :cancel)) => Console.print("{visit.subject} is put down")
    else => {}
  }

  :proceed
}

// What an event does if no listener prevents it.
fn carry_out(edit navy: Navy, edit router: NavyRouter, unit: Text, event: Event) {
  match event {
    :sail(destination) => Console.print("{unit} sails for {destination}")
    :scuttle => {
      if navy.commanders.swap_remove(unit) is some(fleet) { router.post(fleet, :sunk(unit)) }
      router.forget(unit)
    }
    :sunk(_) | :select | :deselect | :hand(_) => {}
  }
}

// Gull hears the whole drag, although the hand has left it for the other fleet.
fn drag_gull(edit navy: Navy, edit router: NavyRouter) {
  var hand = Pointer<Text, Event, Listener>.new(:hand(:enter), :hand(:leave), :hand(:cancel))
  _ = hand.press(edit navy, edit router, "HMS Gull", :hand(:press), handle)
  _ = hand.move_to(edit navy, edit router, "Red Fleet", :hand(:move), handle)
  made = hand.release(edit navy, edit router, "Red Fleet", :hand(:release), :hand(:click), handle)
  if made is some(click) { Console.print("{click.node} is clicked") }
  hand.clear(edit navy, edit router, handle)
}

fn main() {
  var navy = Navy {
    commanders: Map.of_pairs([
      ("Blue Fleet", "Admiralty"),
      ("Red Fleet", "Admiralty"),
      ("HMS Gull", "Blue Fleet"),
      ("HMS Hawk", "Red Fleet"),
    ]),
  }

  var router = NavyRouter.new(commander_of)
  router.listen("Admiralty", :write_log)
  router.delegate("Admiralty", is_ship, :signal)
  router.delegate("Blue Fleet", is_ship, :blockade("Brest"), :capture)
  router.listen("Red Fleet", :keep_secret)

  var selection = Tracker<Text, Event, Listener>.new(:select, :deselect)
  selection.move_to(edit navy, edit router, "HMS Hawk", handle)

  router.post("HMS Gull", :sail("Cadiz"))  // It's prevented, but still reaches the log.
  router.post("HMS Hawk", :sail("Cadiz"))  // It's stopped before the log, but still carried out.
  router.post("HMS Hawk", :scuttle)
  while router.next_posted() is some((unit, event)) {
    outcome = router.dispatch(edit navy, unit, event, handle)
    if not outcome.is_prevented { carry_out(edit navy, edit router, unit, event) }
  }

  // Hawk is no longer in the tree, but it still gets its leave.
  selection.move_to(edit navy, edit router, "HMS Gull", handle)
  selection.clear(edit navy, edit router, handle)

  drag_gull(edit navy, edit router)
}
