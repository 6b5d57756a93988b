import ./centered { Centered }

test "an order whose pairs are all zeros has no partial correlation, and no longer one is tried" {
  (unit, level) = each((1.0, 0.0), (0.1, 0.7))
  blip = [0.0, 1.0, 0.0, -1.0, 0.0, 0.0, 0.0].map(value => level + unit * value)
  centered = Centered.of(blip) else panic("it varies")
  rotations = rotations_for(blip, centered.offsets, max_order: 6)

  expect rotations.size == 5
  for i, left in [1.0, 5.0 / 9.0, 1.0, 9.0 / 25.0, 1.0] {
    expect rotations[i].cosine.powi(2).is_near(left, 1e-12)
  }
}
