test "every variation gets its turn, and none twice running" (seed: u64) {
  clips: List<Text> = ["a", "b", "c"]
  var variety = Variety(seed), played = List<Text>()
  for _ in 0..100 {
    played.push(variety.pick("garden", clips))
    _ = variety.pick("chase", clips)  // Another segment in between doesn't count.
  }

  expect Set.of(played).size == 3
  for i in 1..played.size { expect played[i] != played[i - 1] }
}

test "a segment's only variation is repeated" {
  var variety = Variety(1)
  expect variety.pick("garden", ["a"]) == "a" and variety.pick("garden", ["a"]) == "a"
}
