fn bear(edit rock: Mantle, meters: Int) {
  load: mantle.Load = List.filled_by(mantle.block_count, block => if block == block_at(20, 14) {
    meters * meter
  } else {
    0
  })

  for _ in 0..100 { rock.creep(load) }
}

test "the motes stream away from a load, and back once it has gone" {
  var rock = Mantle()
  bear(edit rock, 4000)
  expect flow_through(rock, block_at(23, 14)).x > 0.05
    and flow_through(rock, block_at(20, 11)).y < -0.05

  bear(edit rock, 0)
  expect flow_through(rock, block_at(23, 14)).x < 0 and flow_through(rock, block_at(20, 11)).y > 0
}
