import random
import ../rules/spot { Spot }
import ./heat { pour }
import ./tin { Tin }
import ./vector { position_of }

test "set batter doesn't flow" (tin: Tin, seconds: u8, spots: List<Spot>) {
  var rng = random.new(1)
  var batter = pour(tin, 3, 60, edit rng)
  currents = Currents(0.2, edit rng)
  batter.bake(u32(seconds) * 250)
  for spot in spots.filter(spot => batter.is_set(spot)) {
    expect currents.flow_at(batter, position_of(spot)) == Vector {}
  }
}

test "an eddy carries the batter round its center" {
  var rng = random.new(1)
  batter = pour(:round, 0, 60, edit rng)
  eddy = Eddy { center: Vector {}, radius: 0.5, spin: 0.2 }
  currents = Currents { eddies: [eddy], strength: 0.2, wander: 0.0 }
  expect currents.flow_at(batter, Vector { y: -0.29 }).distance_to(Vector { x: 0.2 }) < 0.01
  expect currents.flow_at(batter, Vector { x: 0.29 }).distance_to(Vector { y: 0.2 }) < 0.01
  expect currents.flow_at(batter, Vector { x: 0.6 }) == Vector {}
}
