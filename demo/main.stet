// A town's water mains. How likely is it that the hospital or the fire station is cut off from the
// treatment plant, and which pipes would be to blame?
import connected { Cut, Link, Options }

fn main() {
  pipes = [
    Link { from: "plant", to: "north", failure_probability: 1e-4 },
    Link { from: "plant", to: "south", failure_probability: 2e-4 },
    Link { from: "plant", to: "market", failure_probability: 1e-3 },
    Link { from: "north", to: "market", failure_probability: 5e-4 },
    Link { from: "south", to: "market", failure_probability: 5e-4 },
    Link { from: "north", to: "bridge", failure_probability: 1e-3 },
    Link { from: "bridge", to: "hospital", failure_probability: 2e-4 },
    Link { from: "market", to: "hospital", failure_probability: 3e-4 },
    Link { from: "south", to: "fire station", failure_probability: 4e-4 },
    Link { from: "market", to: "fire station", failure_probability: 6e-4 },
    Link { from: "hospital", to: "fire station", failure_probability: 1e-3 },
  ]

  report(pipes, ["plant", "hospital", "fire station"], Options { max_cuts: 4 })
}

fn report(pipes: [Link], chosen: [Text], options: Options) {
  odds = connected.estimate(pipes, chosen, options)
  if odds.method == :unresolved {
    // The shares are as rough as the odds, but the cuts are real.
    Console.print("The odds aren't known. More orders may resolve them.")
    for cut in odds.cuts { Console.print("        {names(pipes, cut)}") }
    return
  }

  one_in = (1.0 / odds.probability).round().to_int() else panic("these odds aren't that long")
  Console.print(
    "The odds are 1 in {one_in.with_commas()}, give or take {percent(odds.relative_error)}."
  )
  for cut in odds.cuts {
    Console.print("{percent(cut.share).pad_start(6)}  {names(pipes, cut)}")
  }
}

fn names(pipes: [Link], cut: Cut) -> Text {
  cut.links.map(at => "{pipes[at].from}-{pipes[at].to}").join(", ")
}

fn percent(fraction: F64) -> Text { "{(100.0 * fraction).to_fixed(1)}%" }
