// The bicycle and its rider. The origin is where the rear wheel touches the road.
import math { pi, tau }
import ../rules/bicycle { Bicycle, wheelbase }
import ../rules/ride { Ride }
import ../rules/vector { Vector }
import ./camera { ground_y }
import ./cargo
import ./palette { red }
import ./pen { Pen, Placing, ink }

const wheel_radius = 33.0
const crank = Vector(47.0, -29.0)
const grip = Vector(78.0, -114.0)

const paint = red
const steel = "#69707a"
const skin = "#f0bd96"
const dress = "#356a9c"

pub fn draw(pen: Pen, ride: Ride) {
  bicycle = ride.rig.bicycle
  x = bicycle.distance * 100.0
  rear_ground = ground_y(ride.road, bicycle.distance, bicycle.across)
  front_ground = ground_y(ride.road, bicycle.distance + wheelbase, bicycle.across)
  pen.place(
    standing_on(x, rear_ground, front_ground),
    () => pen.oval(56.0, 2.0, 100.0, 8.0, "#3b2a2038"),
  )

  // The frame sinks on its springs, but a wheel is never drawn inside a bump.
  rear_y = rear_ground - 100.0 * max(bicycle.rear.height, bicycle.rear.ground)
  front_y = front_ground - 100.0 * max(bicycle.front.height, bicycle.front.ground)
  pen.place(standing_on(x, rear_y, front_y), () => {
    pose = pose_for(bicycle.lean)
    draw_leg(pen, pose.hip, bicycle.crank_angle + pi, "#d9cdb6")
    draw_bicycle(pen, bicycle)
    pen.place(
      Placing { x: -22.0, y: -75.0, turn: 2.0 * ride.jar.load.x },
      () => cargo.draw_jar(pen, ride.jar),
    )
    pen.place(Placing { x: 124.0, y: -78.0 }, () => cargo.draw_basket(pen, ride.rig.eggs.whole))
    draw_leg(pen, pose.hip, bicycle.crank_angle, "#fffaf0")
    draw_body(pen, pose, ride)
  })
}

fn standing_on(x: F64, rear_y: F64, front_y: F64) -> Placing {
  Placing { x, y: rear_y, turn: (front_y - rear_y).atan2(wheelbase * 100.0) }
}

fn draw_bicycle(pen: Pen, bicycle: Bicycle) {
  turn = bicycle.distance * 100.0 / wheel_radius
  for x in [0.0, wheelbase * 100.0] {
    pen.place(Placing { x, y: -wheel_radius, turn }, () => draw_wheel(pen))
  }

  pen.stroke(
    "M-46-74H30M-30-74L0-33M33-78l-4-14M96-88l-4-24q-4-4-14-2M98-78h42M134-78l-19 45",
    steel,
    3.0,
  )
  pen.stroke("M-38-36A38 38 0 0 1 34-50M78-40A38 38 0 0 1 136-65", "#fbf3df", 3.5)
  pen.stroke(
    "M0-33L47-29L33-78zM47-29Q78-42 99-76M42-46Q70-50 96-90L102-64Q106-42 115-33",
    paint,
    4.6,
  )
  pen.stroke("M0-37L47-38M0-29L47-20", ink, 1.2)
  pen.disc(crank.x, crank.y, 9.0, steel)
  pen.stroke("M19-95h20", "#5c3a24", 7.0)
}

fn draw_wheel(pen: Pen) {
  for spoke in 0..7 {
    tip = on_circle(F64(spoke) * pi / 7.0, 28.0)
    pen.stroke(through([tip, tip * -1.0]), "#69707a99", 0.9)
  }

  pen.stroke("M-28 0a28 28 0 0 0 56 0a28 28 0 0 0-56 0", "#fbf3df", 3.0)
  pen.stroke("M-31 0a31 31 0 0 0 62 0a31 31 0 0 0-62 0", ink, 4.4)
  pen.disc(0.0, 0.0, 4.0, steel)
}

data Pose { hip: Vector, shoulder: Vector }

const sitting_back = Pose { hip: Vector(21.0, -102.0), shoulder: Vector(20.0, -146.0) }
const upright = Pose { hip: Vector(30.0, -103.0), shoulder: Vector(44.0, -147.0) }
const standing = Pose { hip: Vector(52.0, -109.0), shoulder: Vector(85.0, -143.0) }

fn pose_for(lean: F64) -> Pose {
  extreme = if lean < 0.0 { sitting_back } else { standing }
  Pose {
    hip: upright.hip + (extreme.hip - upright.hip) * lean.abs(),
    shoulder: upright.shoulder + (extreme.shoulder - upright.shoulder) * lean.abs(),
  }
}

fn draw_leg(pen: Pen, hip: Vector, crank_angle: F64, stocking: Str) {
  pedal = crank + on_circle(crank_angle, 15.0)
  ankle = pedal + Vector(-3.0, -7.0)
  knee = joint(hip, ankle, 46.0)
  pen.stroke(through([crank, pedal]), ink, 3.0)
  pen.stroke(through([knee, ankle]), stocking, 9.5)
  pen.stroke("{through([ankle])} m0-4v7h11", "#5c3a24", 8.5)
  pen.stroke(through([hip, knee]), dress, 16.0)
  pen.fill(
    through([
      hip + Vector(-13.0, -4.0),
      knee,
      knee + Vector(-6.0, 16.0),
      hip + Vector(-13.0, 24.0),
    ]),
    dress,
  )
}

fn draw_body(pen: Pen, pose: Pose, ride: Ride) {
  // She lags a little behind the bicycle's bounce.
  bounce = (5.0 * ride.rig.bicycle.rear.climb).clamp(-7.0, 5.0)
  shoulder = pose.shoulder + Vector(0.0, bounce * 0.5)
  head = shoulder + (shoulder - pose.hip) * 0.3 + Vector(2.0, -12.0)
  apron = Vector(10.0, 4.0)
  pen.stroke(through([shoulder, head]), skin, 8.0)
  pen.stroke(through([pose.hip, shoulder]), dress, 25.0)
  pen.stroke(
    through([
      pose.hip + apron + Vector(10.0, 3.0),
      pose.hip + apron + Vector(1.0, -8.0),
      shoulder + apron,
    ]),
    "#fffaf0",
    7.0,
  )
  pen.place(Placing { x: head.x, y: head.y, turn: 0.15 * ride.rig.bicycle.lean }, () => {
    draw_head(pen, ride, bounce)
  })

  elbow = joint(grip, shoulder, 31.0)
  pen.stroke(through([shoulder, elbow, grip]), skin, 7.5)
  pen.stroke(through([shoulder, shoulder + (elbow - shoulder) * 0.5]), "#4c83b6", 13.0)
}

fn draw_head(pen: Pen, ride: Ride, bounce: F64) {
  wind = ride.rig.bicycle.speed / 7.0
  flutter = 4.0 * wind * (ride.rig.bicycle.distance * 3.0).sin()
  pen.stroke(
    "M-10 2q-10 8 {-8.0 - 22.0 * wind} {26.0 - 20.0 * wind + flutter + bounce}",
    "#8a4526",
    7.0,
  )
  pen.disc(-2.0, -1.0, 14.5, "#8a4526")
  pen.oval(3.0, 2.0, 11.5, 12.0, skin)
  pen.disc(14.0, 3.0, 2.6, skin)
  pen.disc(4.0, 6.0, 3.2, "#e8917c")
  pen.disc(9.0, 0.0, 1.6, ink)

  is_startled = ride.rig.eggs.settling_ticks > 0
  if is_startled {
    pen.oval(10.0, 9.0, 2.2, 3.0, ink)
  } else {
    pen.stroke("M8 9q2 1.5 4 0", ink, 1.1)
  }

  // Her hat lifts off as she drops.
  pen.place(Placing { y: -8.0 + min(bounce, 0.0), turn: -0.15 }, () => {
    pen.stroke(
      "M-13-4q-8 {flutter} {-6.0 - 14.0 * wind} {10.0 - 12.0 * wind - flutter}",
      paint,
      3.0,
    )
    pen.box(-13.0, -14.0, 26.0, 15.0, "#f0cd72", corner: 6.0)
    pen.box(-13.0, -6.0, 26.0, 5.0, paint)
    pen.stroke("M-22 0H24", "#e2b95a", 4.4)
  })
}

fn on_circle(angle: F64, radius: F64) -> Vector { Vector(angle.cos(), angle.sin()) * radius }

fn through(points: [Vector]) -> Text { "M" + points.map(point => "{point.x} {point.y}").join(" ") }

// Where a knee or an elbow is, between two bones of the same length.
fn joint(from: Vector, to: Vector, bone: F64) -> Vector {
  half = (to - from) / 2.0
  bend = max(bone * bone - half.length().powi(2), 0.0).sqrt()
  from + half + Vector(half.y, -half.x) * (bend / half.length())
}
