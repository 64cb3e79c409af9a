// Runs a workshop of five sessions, in which people come and go. Give it a number to use as the
// seed, or it picks one.

import freshgroups { Draw, History }
import json

const regulars: List<Text> = [
  "Ann", "Bo", "Cy", "Di", "Ed", "Flo", "Gus", "Hal", "Ivy", "Jo", "Kit",
]

const absences: List<List<Text>> = [["Kit"], [], ["Cy", "Jo"], ["Ann"], []]

fn show(drawn: Draw) {
  Console.print("Session {drawn.history.rounds.size}")
  for group in drawn.round.groups { Console.print("  {group.join(", ")}") }
  if not drawn.round.sitting_out.is_empty() {
    Console.print("  Sitting out: {drawn.round.sitting_out.join(", ")}")
  }

  for repeat in drawn.repeats {
    ago = repeat.rounds_ago.with_noun("session", "sessions")
    Console.print("  {repeat.first} and {repeat.second} last met {ago} ago")
  }
}

fn run_workshop(seed: Int) {
  // A real host would keep this text in a file or a database between sessions.
  var saved = json.encode(History.new())
  for absent in absences {
    roster = regulars.filter(name => not absent.has(name))
    drawn = freshgroups.draw(roster, 3, [("Ann", "Bo")], json.decode<History>(saved), seed)
    show(drawn)
    saved = json.encode(drawn.history)
  }
}

fn main() -> u8 {
  seed = match Env.args() {
    [] => some(Random.below(1_000_000_000))
    [number] => number.to_int()
    else => none
  }

  run_workshop(seed else {
    Log.line("the only argument is a seed, which is a whole number")
    return 2
  })

  0
}
