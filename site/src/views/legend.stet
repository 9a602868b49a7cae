// Legends, which say what the colors of a map or a trace mean.
import ../art/palette { surface_color }
import ../rules/surface { Surface }

pub view Legend(children: view()) {
  <ul>children()</ul>
}

pub view Key(color: Literal, children: view()) {
  <li><span style.background-color={color}></span>children()</li>
}

pub view SurfaceLegend() {
  <Legend>
    for surface in Surface.all {
      <Key color={surface_color(surface)}>{surface.label}</Key>
    }
  </Legend>
}
