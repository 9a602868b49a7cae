// The road itself, with its bumps and its verges.
import ../rules/road { Road, Track, track_count }
import ../rules/surface { Surface }
import ./camera { Camera, ground_y }
import ./palette { palette_of, red }
import ./pen { Pen, Placing, curve, jitter }

const far_edge = -0.6
const near_edge = 2.6

const stone_colors = ["#97a2b0", "#aab2ba", "#8793a3", "#b3afae"]
const board_colors = ["#d0924a", "#dba35e", "#c58642"]
const petal_colors = ["#fffaf0", "#ffd84d", "#f08d7e"]

pub fn draw(pen: Pen, camera: Camera, road: Road) {
  colors = palette_of(road)
  fill_from(pen, camera, road, -1.2, colors.verge)
  draw_fence(pen, camera, road)
  fill_from(pen, camera, road, far_edge, colors.dirt)
  fill_from(pen, camera, road, near_edge, colors.verge)
  pen.stroke(line_along(camera, road, near_edge), "#3b2a2022", 5.0)
  for across in [0.5, 1.5] {
    pen.stroke(line_along(camera, road, across), "#8a65301f", 3.0)
  }

  draw_grit(pen, camera, road)
  for track in 0..track_count { draw_bumps(pen, camera, road, track) }
  draw_flowers(pen, camera, road)
}

// An arrowhead on a track, far enough ahead of a bicycle at `distance` not to be hidden by it.
pub fn draw_mark(pen: Pen, road: Road, track: Track, distance: F64) {
  ahead = distance + 2.0
  arrowhead = "M-14-13L22 0L-22 13L-10 0z"
  pen.place(Placing { x: ahead * 100.0, y: ground_y(road, ahead, F64(track)) }, () => {
    pen.stroke(arrowhead, "#fffaf0", 7.0)
    pen.fill(arrowhead, red)
  })
}

fn line_along(camera: Camera, road: Road, across: F64) -> Text {
  curve(camera.left, camera.right, 24, x => ground_y(road, x / 100.0, across))
}

fn fill_from(pen: Pen, camera: Camera, road: Road, across: F64, color: Str) {
  pen.fill("{line_along(camera, road, across)} V{camera.bottom} H{camera.left}z", color)
}

fn draw_fence(pen: Pen, camera: Camera, road: Road) {
  if road.country == :wood { return }
  color = if road.country == :lane { "#fbf3df" } else { "#9a7650" }
  for across in [-1.3, -1.7] { pen.stroke(line_along(camera, road, across), color, 4.5) }
  camera.along(
    130.0,
    (_, x) => pen.box(x, ground_y(road, x / 100.0, -0.9) - 50.0, 9.0, 50.0, color, corner: 3.0),
  )
}

fn draw_grit(pen: Pen, camera: Camera, road: Road) {
  camera.along(28.0, (index, x) => {
    y = ground_y(road, x / 100.0, 2.9 * jitter(index, 1) - 0.45)
    pen.oval(x, y, 3.0 + 12.0 * jitter(index, 2), 1.1, "#8a653026")
  })
}

fn draw_bumps(pen: Pen, camera: Camera, road: Road, track: Track) {
  camera.along(25.0, (index, x) => {
    distance = (x + 12.5) / 100.0
    surface = road.surface(track, distance)
    spot = Placing { x, y: ground_y(road, distance, F64(track)) }
    rise = surface.height(distance) * 100.0
    if surface == :cobbles { pen.place(spot, () => draw_stones(pen, index, rise)) }
    if surface == :planks { pen.place(spot, () => draw_board(pen, index, rise)) }
  })

  camera.along(Surface.roots.spacing * 100.0, (index, x) => {
    distance = x / 100.0 + Surface.roots.spacing / 2.0
    if road.surface(track, distance) != :roots { return }
    spot = Placing { x: distance * 100.0, y: ground_y(road, distance, F64(track)) }
    pen.place(spot, () => draw_root(pen, index, Surface.roots.height(distance) * 100.0))
  })
}

fn draw_stones(pen: Pen, index: Int, rise: F64) {
  for row in 0..3 {
    (x, y) = (8.0 - 8.0 * F64(row), 14.0 * F64(row) - 20.0)
    color = stone_colors[(jitter(index, row) * 4.0).to_int_clamped(0, 3)]
    pen.box(x - 0.5, y, 26.0, 15.0, "#5f6672", corner: 6.0)
    pen.box(x + 1.0, y - rise, 23.0, 12.0, color, corner: 6.0)
  }
}

fn draw_board(pen: Pen, index: Int, rise: F64) {
  pen.fill("M8 {-19.0 - rise}h25v{rise}l-16 42h-25v{-rise}z", "#6b4426")
  pen.place(Placing { y: -rise }, () => {
    pen.fill("M9-21h23l-16 40h-23z", board_colors[index.floor_mod(3)])
    pen.stroke("M15-10l-7 18M20-6l-5 12", "#8a552655", 1.0)
    pen.disc(18.0, -16.0, 1.2, "#5c3a24")
    pen.disc(6.0, 14.0, 1.2, "#5c3a24")
  })
}

fn draw_root(pen: Pen, index: Int, rise: F64) {
  bend = 10.0 * jitter(index, 9)
  arch = "M-46 16Q-26 {8.0 + bend} -14 {6.0 - rise}T14 {4.0 - rise}T48-16"
  pen.oval(0.0, 3.0, 70.0, 20.0, "#5c3a2430")
  pen.stroke(
    "M-40 14q-14-2-26 5M-26 8q-14-18-32-16M10-6q12 22 40 20M28 10l6 10M44-14q10-6 22-4",
    "#5c3a24",
    4.5,
  )
  pen.stroke(arch, "#5c3a24", 15.0)
  pen.place(Placing { y: -3.0 }, () => pen.stroke(arch, "#8a5c38", 5.0))
  pen.oval(-4.0, -2.0 - rise, 9.0, 3.0, "#7c9a45")
}

fn draw_flowers(pen: Pen, camera: Camera, road: Road) {
  camera.along(21.0, (index, x) => {
    y = ground_y(road, x / 100.0, near_edge) + 26.0 + 330.0 * jitter(index, 3).powi(2)
    if y > camera.bottom + 25.0 { return }
    pen.place(Placing { x, y }, () => {
      pen.stroke("M0 0q-1-8-7-12M0 0v-17M0 0q2-8 8-11", "#2c552e55", 2.2)
      if index % 2 != 0 { return }
      pen.disc(0.0, -19.0, 5.0, petal_colors[index.floor_mod(3)])
      pen.disc(0.0, -19.0, 1.8, "#d9922a")
    })
  })
}
