import random
import ./keeping
import ./samples { Sample, Shape, cells_of, corridor, count_traded, equals_at, random_sample }

test "a kept cell costs 1, a cell that goes home earns 1, and the others are free" {
  checked = corridor([1; 7], equals_at([0, 6])).site()
  var state = Division.new(checked, [0, 0, 0, 0, 0, 0, 1], kept: [0, 0, 0, none, 1, 1, 1])
  var prices = Prices {}
  state.refresh(checked, 0)
  prices.update(checked, state, giver: 0, taker: 1)
  expect prices.of_parcel[1..6] == [0, -1, -2, -2, -1]
}

test "a parcel's price is what moving it adds to the traded cells" (seed: u64) {
  sample = random_sample(seed, each(Shape.all))
  checked = sample.site()
  kept = keeping.keep(checked, sample.random_previous(seed))
  var rng = random.new(seed), prices = Prices {}
  var state = Division.new(checked, sample.sprawl(edit rng, passes: 9), kept)
  expect state.traded == count_traded(kept, state.owners)
  for giver in 0..sample.recipients.size {
    taker = rng.below(sample.recipients.size)
    state.refresh(checked, giver)
    prices.update(checked, state, giver, taker)
    for cell in cells_of(state.owners, giver) {
      after = sample.with_parcel_moved(state.owners, cell, taker)
      expect prices.of_parcel[cell] == count_traded(kept, after) - state.traded
    }
  }
}
