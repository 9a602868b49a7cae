import math { tau }
import ./ticks { ticks_per_second }

// Shaking at four times a second, with about twice gravity.
fn shaking(tick: Int) -> Vector {
  Vector(12.0, 20.0) * (F64(tick) * tick_seconds * 4.0 * tau).sin()
}

fn jar_of(stage: Stage) -> Jar {
  var jar = Jar()
  while jar.cream.stage != stage { jar.cream.churn(1_000_000_000) }
  jar
}

// How far the load moves in a second of shaking, and how often it knocks.
fn shake_for_a_second(stage: Stage) -> (Int, Int) {
  var jar = jar_of(stage), knocks = 0
  for tick in 0..ticks_per_second {
    if jar.shake(shaking(tick)) != Vector {} { knocks += 1 }
  }

  (jar.cream.churning - stage.begins_at, knocks)
}

test "the load thickens, goes almost still, and then breaks loose and knocks" {
  [runny, thick, whipped, butter] = Stage.all.map(shake_for_a_second) else panic("four stages")
  expect thick.0 < runny.0
  expect 0 < whipped.0 < runny.0 / 5
  expect butter.0 > whipped.0 * 5
  expect [runny.1, thick.1, whipped.1] == [0, 0, 0] and butter.1 > 0
}

test "the load stays in the jar, however it's shaken" (shakes: List<(i16, i16)>, stage: Stage) {
  var jar = jar_of(stage)
  for (x, y) in shakes {
    _ = jar.shake(Vector(F64(x), F64(y)))
    expect jar.load.x.abs() <= room and jar.load.y.abs() <= room
  }
}

test "the churning stops once the slosh has died away" {
  var jar = Jar()
  for tick in 0..60 { _ = jar.shake(shaking(tick)) }
  for _ in 0..6 * ticks_per_second { _ = jar.shake(Vector {}) }
  settled = jar.cream.churning
  for _ in 0..60 * ticks_per_second { _ = jar.shake(Vector {}) }
  expect jar.cream.churning == settled and settled > 0
}

expect micrometers_between(Vector(0.0, 0.25), Vector(0.375, -0.25)) == 625_000
