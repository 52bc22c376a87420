fn spell_on(beats: [Int]) -> List<Hit>? {
  longest_spell(beats.map(beat => Hit { time: beat * 10, beat, offset: 0 }))
}

test "a spell has 20 filled beats, and fills over half of those that it spans" {
  steady = List.filled_by(20, at => at)
  expect spell_on([-30] + steady + [24, 25])?.size == 20
  expect spell_on(steady[1..]) is none
  expect spell_on(steady.map(beat => 3 * beat)) is none
}
