import ./bake { single_cake }

test "streaks that the crust catches never move again" {
  var bake = single_cake(:brioche, 1)
  var marbling = Marbling(bake)
  expect marbling.flowing.size > 150
  while not bake.cake.batter.is_done() {
    earlier = copy marbling.baked_in
    bake.advance(200, :drift)
    marbling.advance(bake, 0.2)
    expect marbling.baked_in[..earlier.size] == earlier
  }

  expect marbling.flowing.is_empty() and marbling.baked_in.size > 100
}
