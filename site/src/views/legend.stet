// Legends, which say what the colors of a map, a trace or a rosette mean.
import icons { Icon }
import ../art/palette { surface_color }
import ../art/stall { rosette_color }
import ../rules/market { Rosette }
import ../rules/surface { Surface }

pub view Legend(children: view()) {
  <ul>children()</ul>
}

pub view Key(color: Literal, children: view()) {
  <li><span style.background-color={color}></span>children()</li>
}

pub view SurfaceLegend() {
  <Legend>
    for surface in Surface.all {
      <Key color={surface_color(surface)}>{surface.label}</Key>
    }
  </Legend>
}

pub view RosetteLegend(rosettes: [Rosette]) {
  <Legend>
    for rosette in rosettes {
      <li>
        <div style.color={rosette_color(rosette)}><Icon name={icons.award}/></div>
        {rosette.label}
      </li>
    }
  </Legend>
}
