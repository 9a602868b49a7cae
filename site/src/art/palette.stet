// The colors that several pictures share.
import ../rules/road { Road }
import ../rules/surface { Surface }

// style.css has this as `--red`.
pub const red = "#b8382e"

// Each road has its own weather: a spring morning, a summer noon and an autumn afternoon.
pub data Palette {
  sky: Str,
  haze: Str,
  far_hills: Str,
  near_hills: Str,
  field: Str,
  verge: Str,
  leaves: Str,
  lit_leaves: Str,
  dirt: Str,
}

pub fn palette_of(road: Road) -> Palette {
  match road.country {
    :lane => Palette {
      sky: "#8ecbe6",
      haze: "#fdf2d2",
      far_hills: "#b5d3c0",
      near_hills: "#a3c88a",
      field: "#b9d377",
      verge: "#82b258",
      leaves: "#4f8f55",
      lit_leaves: "#72ad62",
      dirt: "#ead3a2",
    }
    :boardwalk => Palette {
      sky: "#62b3e0",
      haze: "#e6f6f0",
      far_hills: "#a5cbd0",
      near_hills: "#86bb98",
      field: "#74bcd4",
      verge: "#62a26c",
      leaves: "#3f8468",
      lit_leaves: "#62a67a",
      dirt: "#e6d8b2",
    }
    :wood => Palette {
      sky: "#eeb27c",
      haze: "#fdeec4",
      far_hills: "#dfb78e",
      near_hills: "#c99c62",
      field: "#ad9a4e",
      verge: "#80883f",
      leaves: "#b4552d",
      lit_leaves: "#dc8638",
      dirt: "#dfbe8c",
    }
  }
}

pub table surface_color(surface: Surface) -> Literal {
  :smooth  => "#f0e2bf"
  :cobbles => "#8793a3"
  :planks  => "#d0924a"
  :roots   => "#5c3a24"
}
