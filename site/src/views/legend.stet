import ../art/palette { surface_color }
import ../rules/surface { Surface }

pub view SurfaceLegend() {
  <ul>
    for surface in Surface.all {
      <li><span style.background-color={surface_color(surface)}></span>{surface.label}</li>
    }
  </ul>
}
