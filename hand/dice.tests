test "the seed, each name, each number and their order all matter" {
  dice = Dice(1)
  all = [
    dice.named("a"),
    Dice(2).named("a"),
    dice.named("ab"),
    dice.named("a").named("b"),
    dice.named("b").named("a"),
    dice.numbered(0).numbered(1),
    dice.numbered(1).numbered(0),
    dice.numbered(-1).numbered(0),
  ]

  expect Set.of(all.map(one => one.key)).size == all.size
}

test "numbers are spread evenly over their range" {
  rolls = List.filled_by(4000, number => Dice(7).numbered(number).between(2.0, 6.0))
  for quarter in 2..6 {
    expect 900 < rolls.count(roll => roll.floor() == F64(quarter)) < 1100
  }
}

test "a wave stays in range, and never jumps" (seed: Int) {
  dice = Dice(seed)
  for step in 0..500 {
    at = F64(step) / 100.0
    expect dice.wave(at).abs() <= 1.0
    expect dice.wave(at).is_near(dice.wave(at + 0.01), 0.03)
  }
}
