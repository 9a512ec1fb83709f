// The key to the picture, drawn with the same pens.
import ../build/dam { Dam }
import ../rules/catalog { Medium }
import ./conduits { ConduitRun }
import ./course { Hole, Run }
import ./geometry { Point }

const samples: List<Medium> = [:water_pipe, :drain, :cable, :wire, :fish_slide, :passage]

pub view Legend(dam: Dam) {
  end = Point(22.0, 0.0)

  <ul class="legend" aria-label="Key">
    for medium in samples {
      <Sample dam={dam} medium={medium} label={medium.title}/>
    }
    <Sample
      dam={dam}
      medium={:water_pipe}
      holes={[Hole { point: end, leads_back: true }]}
      label="Joins the slice behind"
    />
    <Sample
      dam={dam}
      medium={:water_pipe}
      holes={[Hole { point: end, leads_back: false }]}
      label="Joins the slice in front"
    />
  </ul>
}

view Sample(dam: Dam, medium: Medium, label: Str, holes: [Hole] = []) {
  end = holes.first()?.point else Point(30.0, 0.0)

  <li>
    <svg class="inked" viewBox="0 -11 30 22" aria-hidden="true">
      <ConduitRun
        dam={dam}
        medium={medium}
        run={Run { z: 0, points: [Point(0.0, 0.0), end], holes }}
      />
    </svg>
    {label}
  </li>
}
