// The controls for following the water, the power, the people or the salmon.
import icons { Icon }
import ./reader { Journey }
import ./rules/catalog { System }
import ./sight

pub view JourneyPicker() {
  var is_refused = false

  task forget_refusal {
    restart on reader.picked, reader.journey, reader.closed

    @is_refused = false
  }

  <section class="journeys">
    <h3>"Follow the…"</h3>
    for system in System.all {
      is_chosen = reader.journey?.system == system
      <button
        style.--system={system.color}
        aria-pressed={is_chosen}
        on.click={
          if is_chosen { reader.put_down() } else { @is_refused = not reader.set_out(system) }
        }
      >
        match system {
          :water => <Icon name={icons.droplet}/>
          :power => <Icon name={icons.zap}/>
          :people => <Icon name={icons.hard_hat}/>
          :salmon => <Icon name={icons.fish}/>
        }
        {system.title}
      </button>
    }
    <div role="status">
      if @is_refused { <p class="trouble">"Open an intake gate first."</p> }
    </div>
  </section>
}

pub view JourneySteps(journey: Journey) {
  <div id={sight.steps_id} class="steps">
    <button disabled={journey.at == 0} on.click={reader.move_on(-1)}>
      <Icon name={icons.arrow_left}/>"Back"
    </button>
    <span>"Stop {journey.at + 1} of {journey.stops.size}"</span>
    <button class="primary" on.click={reader.move_on(1)}>
      if journey.at + 1 < journey.stops.size { "Next" } else { "Finish" }
      <Icon name={icons.arrow_right}/>
    </button>
  </div>
}
