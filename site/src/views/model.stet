import ../past/house { House }
import ../picture/camera { Lens }
import ../picture/card { bystanders, cut_model }
import ./figure { Figure }

pub view Model(house: House, lens: Lens) {
  live faces = cut_model(house)

  <g class="model">
    for i, face in @faces key i { <path class="card-{face.tone.name}" d={face.path(lens)}/> }
    for i, feet in bystanders(house) key i {
      <Figure at={lens.project(feet)} size={lens.figure_size()}/>
    }
  </g>
}
