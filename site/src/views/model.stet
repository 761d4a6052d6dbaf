import ../geometry { Point3 }
import ../past/house { House }
import ../picture/camera { Lens }
import ../picture/card { cut_model }
import ./figure { Figure }

pub view Model(house: House, figures: List<Point3>, lens: Lens) {
  live faces = cut_model(house)

  <g class="model">
    for i, face in @faces key i { <path class="card-{face.tone.name}" d={face.path(lens)}/> }
    for i, feet in figures key i {
      <Figure at={lens.project(feet)} size={lens.figure_size()}/>
    }
  </g>
}
