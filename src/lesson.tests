import ./samples { limited, sketch }

fn labels(lanes: Str, stage: Stage) -> List<Text> {
  made = Lesson(sketch(lanes))
  made.steps_of(stage).map(step => step.label(made.plan))
}

test "each stage lists its steps after an overview" {
  lanes = "BA7 AB1 AB2 BC4"
  expect labels(lanes, :roads)
    == ["Overview", "AB1, A → B", "AB2, A → B", "BA7, B → A", "BC4, B → C"]
  expect labels(lanes, :reach) == ["Overview", "BC4: no way back"]
  expect labels(lanes, :count) == ["Overview", "-1 A: 1 in, 2 out", "+1 B: 2 in, 1 out"]
  expect labels(lanes, :balance) == ["Overview", "1. B → A, 7 m"]
  expect labels(lanes, :loops) == ["Overview", "1. At A, 2 lanes", "2. At B, 2 lanes"]
  expect labels(lanes, :tour)
    == ["Overview", "1. AB1 to B", "2. BA7 to A", "3. AB2 to B", "4. ↻ BA7 to A"]
}

test "each run is listed with its lengths, and then its steps" {
  made = Lesson(limited(sketch("BA7 AB1 AB2 BC4"), 9))
  expect made.steps_of(:runs).map(step => step.label(made.plan)) == [
    "Overview",
    "Run 1 of 2: 8 m plowed + 0 m repeated = 8 m",
    "1. AB1 to B",
    "2. BA7 to A",
    "Run 2 of 2: 2 m plowed + 7 m repeated = 9 m",
    "1. AB2 to B",
    "2. ↻ BA7 to A",
  ]
  expect labels("BA7 AB1 AB2 BC4", :runs) == ["Overview"]
}

test "a map with no lanes has only overviews" { expect labels("", each(Stage.all)) == ["Overview"] }
