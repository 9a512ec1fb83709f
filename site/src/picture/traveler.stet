// The drop, spark, worker or salmon that makes a journey. The camera and the peeling follow it.
import ../camera
import ../reader { Journey }
import ./figures { Fish, Person }
import ./projection { move_to }
import ./trip { position_along, trip_to }

const units_a_second = 120.0

// This is drawn afresh for each stop.
pub view Traveler(journey: Journey) {
  var trip = trip_to(reader.dam, journey.stops, journey.at)
  var position = position_along(@trip, 0.0)

  task travel {
    camera.start_tracking()
    var distance = if camera.prefers_stillness() { F64.infinity() } else { 0.0 }
    var last_frame = await Window.next_frame()
    reader.peel_to(@position.z)
    loop {
      next = position_along(@trip, distance)

      // Between slices, the reader is free to peel for themselves.
      if next.z != @position.z { reader.peel_to(next.z) }
      @position = next
      camera.track(next.point)
      if next.has_arrived { return }

      // A hidden tab gets no frames, so the gap is limited.
      now = await Window.next_frame()
      distance += units_a_second * min(now - last_frame, 250.0) / 1000.0
      last_frame = now
    }
  }

  <g
    class="traveler tappable"
    transform={move_to(@position.point)}
    role="presentation"
    on.click={
      event.stop_propagation()
      reader.move_on(1)
    }
  >
    <circle r="14" fill="white" fill-opacity="0.85" stroke={journey.system.color} stroke-width="2"/>
    match journey.system {
      :water => <path d="M0-10Q7-1 7 3a7 6.5 0 0 1-14 0Q-7-1 0-10Z" fill="#35a7e6"/>
      :power => <path d="M3-11-7 2h6l-2 9L7-3H1Z" fill="#ffcb2e"/>
      :people => <Person
        x={0.0}
        y={11.0}
        size={0.75}
        coat="#3f9142"
        is_turned={@position.heads_left}
      />
      :salmon if is_past_lake(journey) => <Fish
        x={0.0}
        y={0.0}
        size={0.8}
        color="#b8c7d1"
        is_turned={@position.heads_left}
      />
      :salmon => <Fish
        x={0.0}
        y={0.0}
        size={1.15}
        is_turned={@position.heads_left or journey.at == 0}
      />
    }
  </g>
}

// It's the next generation that makes the way back down.
fn is_past_lake(journey: Journey) -> Bool {
  journey.stops[..journey.at].has(:part(reader.dam.plan.first_of(:lake)))
}
