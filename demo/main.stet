// Runs a workshop of five sessions, in which people come and go, and amends the last one. Give it a
// number to use as the seed, or it picks one.

import freshgroups { Amendment, Draw, History, Pair, Place, Repeat, Round }
import json

const regulars: List<Text> = [
  "Ann", "Bo", "Cy", "Di", "Ed", "Flo", "Gus", "Hal", "Ivy", "Jo", "Kit",
]

const absences: List<List<Text>> = [["Kit"], [], ["Cy", "Jo"], ["Ann"], []]

const keep_apart: List<Pair> = [("Ann", "Bo")]

fn show(drawn: Draw) {
  Console.print("Session {drawn.history.rounds.size}")
  show_round(drawn.round, drawn.repeats)
}

fn show_round(round: Round, repeats: [Repeat]) {
  for at, group in round.groups { Console.print("  Group {at + 1}: {group.join(", ")}") }
  if not round.sitting_out.is_empty() {
    Console.print("  Sitting out: {round.sitting_out.join(", ")}")
  }

  for repeat in repeats {
    ago = repeat.rounds_ago.with_noun("session", "sessions")
    Console.print("  {repeat.first} and {repeat.second} last met {ago} ago")
  }
}

fn describe(place: Place) -> Text {
  match place {
    :group(at) => "group {at + 1}"
    :bench => "the bench"
    :away => "outside"
  }
}

fn read_out(amended: Amendment) {
  for at in amended.closed { Console.print("  Group {at + 1} closes") }
  for change in amended.changes {
    Console.print("  {change.name} goes from {describe(change.from)} to {describe(change.to)}")
  }

  show_round(amended.round, amended.repeats)
}

// Returns the history as it was saved.
fn run_workshop(seed: Int) -> Text {
  // A real host would keep this text in a file or a database between sessions.
  var saved = json.encode(History.new())
  for absent in absences {
    roster = regulars.filter(name => not absent.has(name))
    drawn = freshgroups.draw(roster, 3, keep_apart, json.decode<History>(saved), seed)
    show(drawn)
    saved = json.encode(drawn.history)
  }

  saved
}

fn amend_last_session(saved: Str, seed: Int) {
  Console.print("Cy and Di go home, and Lu walks in")
  roster = regulars.filter(name => name != "Cy" and name != "Di") + ["Lu"]
  read_out(freshgroups.amend(roster, 3, keep_apart, json.decode<History>(saved), seed))
}

fn main() -> u8 {
  given = match Env.args() {
    [] => some(Random.below(1_000_000_000))
    [number] => number.to_int()
    else => none
  }

  seed = given else {
    Log.line("the only argument is a seed, which is a whole number")
    return 2
  }

  amend_last_session(run_workshop(seed), seed)
  0
}
