// Lines up holds that are written as "name:A+B".
fn line_of(holds: Str) -> Line {
  var line = Line {}
  for word in holds.words() {
    (name, some(stages)) = word.cut(':') else panic("a hold needs stages")
    line.join(Frozen.of(Hold {
      name,
      production: name,
      stages: stages.split('+').map(s => Name(s)),
    }))
  }

  line
}

fn Line.names_on(self, stage: Name) -> Text {
  @order(stage).map(place => place.hold.name).join(" ")
}

test "each stage's order is by arrival" {
  line = line_of("a:A b:B both:A+B c:A a:A")
  expect line.names_on("A") == "a both c"
  expect line.names_on("B") == "b both"
  expect line.is_first("b") and not line.is_first("both") and not line.is_first("nobody")
  expect line.undecided_ahead_of("c") == ["a", "both"]
}

test "a confirmation takes its rivals off all of their stages" {
  var line = line_of("a:A both:A+B b:B")
  line.commit("a", is_final: true)
  expect line.status("a") == :confirmed
  expect line.names_on("A") == "a" and line.names_on("B") == "b"
  expect line.is_closed_to(Hold { name: "late", production: "late", stages: ["B", "A"] })
}

test "a commitment waits for those ahead, and one confirmation can lead to another" {
  var line = line_of("a:A second:A both:A+B b:B")
  line.commit("b", is_final: true)
  line.commit("both", is_final: true)
  line.commit("second", is_final: true)
  expect line.status("second") == :committed and line.status("b") == :committed

  line.leave("a")
  expect line.status("second") == :confirmed and line.status("b") == :confirmed
  expect not line.has("both")
}
