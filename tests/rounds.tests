// Runs parts whose bolts take their steps in rounds.
import wrench { NotStarted, Part, Position, Recipe, Refusal, Step, Unfinished }
import ../core/samples { m10, short_m10 }
import ../simulator { Joint, Simulator }
import ../spindle { Spindle }

const snugged = Recipe { ..m10, steps: [:to_torque(30_000), :to_yield] }

fn head() -> Part {
  Part.new([
    Position { name: "a", recipe: snugged },
    Position { name: "b", recipe: snugged },
    Position { name: "c", recipe: m10 },
  ])
}

fn station(b: Joint = Joint {}) -> Simulator {
  var simulator = Simulator.new()
  for (name, joint) in [("a", Joint {}), ("b", b), ("c", Joint {})] {
    simulator.insert(name, joint)
  }

  simulator
}

// Runs the next position for as long as there is one, and returns their names.
fn follow(edit part: Part) -> Text {
  var names = ""
  while part.next_position() is some(name) {
    _ = part.fasten(name)
    names.add(name)
  }

  names
}

test "every bolt is snugged before any is finished" with Spindle = station() {
  var part = head()
  expect part.fasten("a") == :step_done and part.next_position() == "b"
  commands = Spindle.drive.calls.size
  expect part.fasten("a") fails :out_of_turn
  expect Spindle.begin.calls.size == 1 and Spindle.drive.calls.size == commands

  expect follow(edit part) == "bcab"
  part.release()
  expect part.next_position() is none
}

test "a later step that couldn't begin is still due" with Spindle = station() {
  var part = head()
  for name in ["a", "b", "c"] { _ = part.fasten(name) }
  Spindle.begin.answer_next(:failed)
  expect part.fasten("a") fails NotStarted.no_socket
  expect part.next_position() == "a" and part.fasten("a") == :passed
}

test "a rejected bolt holds back the next round until it's replaced"
    with Spindle = station(Joint { flaw: :strips(20.0) }) {
  var part = head()
  expect follow(edit part) == "abc"
  expect part.fasten("a") fails :out_of_turn
  expect part.unfinished() == ["a", "b"]

  Spindle.insert("b")
  part.replace_bolt("b")
  expect follow(edit part) == "bab" and part.unfinished().is_empty()

  Spindle.insert("a")
  part.replace_bolt("a")
  expect part.release() fails Unfinished { positions: ["a"] }
  expect follow(edit part) == "aa"
  part.release()
}

test "a rejected bolt doesn't hold back the round that it failed in" with Spindle = station() {
  var part = head()
  for name in ["a", "b", "c"] { _ = part.fasten(name) }
  Spindle.undo("a", 90.0)
  expect part.fasten("a") == :rejected(:loosened)
  expect follow(edit part) == "b" and part.unfinished() == ["a"]
}

expect "{Refusal.out_of_turn}" == "another bolt on the part still lacks an earlier step"

// Each place has as many steps as its name says. A weak bolt strips in its second, or its only one.
type Place = one | two | three
type Event = fasten(Place) | fasten_next | put_good_bolt(Place) | put_weak_bolt(Place)
type Events = List<Event> where it.size <= 16

// A short bolt at a low sample rate, to keep the runs quick.
fn Place.recipe(self) -> Recipe {
  steps: List<Step> = match self {
    :one => []
    :two => [:to_torque(20_000), :to_yield]
    :three => [:to_torque(20_000), :to_torque(50_000), :by_angle(1000)]
  }

  Recipe { ..short_m10, steps, tightening_speed: 60 }
}

// This keeps the number of each step that a bolt has been through, where a part only counts them.
data Model { done: List<Int> = [], is_good: Bool = true, is_rejected: Bool = false }

fn refusal_in(bolts: [Model], at: Size) -> Refusal? {
  step = bolts[at].done.size + 1
  if bolts[at].is_rejected { return :needs_new_bolt }
  if step > at + 1 { return :already_passed }
  for other, bolt in bolts {
    for own in 1..=other + 1 {
      if own < step and not bolt.done.has(own) { return :out_of_turn }
    }
  }

  none
}

test "a part in rounds agrees with a plain model" (events: Events)
    with Spindle = Simulator.new(rate: 1000) {
  set_time_limit(120s)
  var part = Part.new(Place.all.map(place => Position { name: place.name, recipe: place.recipe() }))
  var bolts = List.filled(3, Model {})
  for place in Place.all { Spindle.insert(place.name, Joint { seats_at: 30.0 }) }

  // Each run begins at a different stage of a sound part's rounds.
  for event in List.filled(each(0, 3, 5), Event.fasten_next) + events {
    next = Place.all.find_where(place => refusal_in(bolts, Size(Int(place))) is none)
    expect part.next_position() == next.map(at => Text(Place.all[at].name))
    place = match event {
      :fasten(named) | :put_good_bolt(named) | :put_weak_bolt(named) => named
      :fasten_next => Place.all[next else continue]
    }

    at = Size(Int(place))
    if event is :put_good_bolt(_) | :put_weak_bolt(_) {
      is_good = event is :put_good_bolt(_)
      Spindle.insert(place.name, Joint {
        seats_at: 30.0,
        flaw: if is_good { :sound } else { :strips(40.0) },
      })

      part.replace_bolt(place.name)
      bolts[at] = Model { is_good }
    } else if refusal_in(bolts, at) is some(refusal) {
      var refused: Refusal? = none
      _ = part.fasten(place.name) catch Refusal(reason) { refused = reason }
      expect refused == refusal
    } else {
      step = bolts[at].done.size + 1
      verdict = part.fasten(place.name)
      expect part.records.get(place.name)?.reports.last()?.step == step
      if not bolts[at].is_good and step == min(at + 1, 2) {
        expect verdict == :rejected(:stripped)
        bolts[at].is_rejected = true
      } else {
        expect verdict == if step == at + 1 { :passed } else { :step_done }
        bolts[at].done.push(step)
      }
    }

    for index, bolt in bolts {
      name = Place.all[index].name
      expect part.unfinished().has(name) == (bolt.done.size <= index)
      expect Spindle.bolts.get(name)?.attempts
        == bolt.done.size + if bolt.is_rejected { 1 } else { 0 }
    }
  }
}
