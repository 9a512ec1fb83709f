// The numbers that show which parts a caption names. Each leads on as its line there does.
import ../reader
import ../rules/plan { Plan, Thing }
import ./marker_places { places_for, radius, rim }
import ./projection { move_to }

pub view Markers(plan: Plan, picked: Thing, parts: [Int], front: Int) {
  places = places_for(plan, picked, parts, front)

  for i, id in parts key id {
    <g
      class="marker tappable"
      data-marks={id}
      transform={move_to(places[i])}
      role="presentation"
      on.click={
        event.stop_propagation()
        reader.go_to(:part(id))
      }
    >
      <circle r={radius} stroke-width={rim}/>
      <text y="5">{i + 1}</text>
    </g>
  }
}
