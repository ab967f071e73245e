test "the order of the names doesn't matter" {
  expect Lineup(2, ["cy", "ann", "bo"]) == Lineup(2, ["ann", "bo", "cy"])
  expect "{Lineup(2, ["cy", "ann", "bo"])}" == "2 of ann bo cy"
}

test "a threshold is a majority that can be met" {
  expect Lineup(1, ["ann"]) succeeds
  expect Lineup(3, ["ann", "bo", "cy", "dee"]) succeeds
  expect Lineup(2, ["ann", "bo", "cy", "dee"]) fails :threshold_too_low
  expect Lineup(3, ["ann", "bo"]) fails :threshold_too_high
  expect Lineup(0, []) fails :threshold_too_low
  expect Lineup(1, []) fails :threshold_too_high
}

test "nobody holds two seats" {
  expect Lineup(2, ["ann", "bo", "ann"]) fails :repeated_member
}
