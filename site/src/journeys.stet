// The controls for following the water, the power, the people or the salmon.
import icons { Icon }
import ./reader { Journey }
import ./rules/catalog { System }

pub view JourneyPicker() {
  <section class="journeys">
    <h3>"Follow the…"</h3>
    for system in System.all {
      is_chosen = reader.journey?.system == system
      <button
        style.--system={system.color}
        aria-pressed={is_chosen}
        on.click={if is_chosen { reader.put_down() } else { reader.set_out(system) }}
      >
        match system {
          :water => <Icon name={icons.droplet}/>
          :power => <Icon name={icons.zap}/>
          :people => <Icon name={icons.hard_hat}/>
          :salmon => <Icon name={icons.fish}/>
        }
        {system.title}
      </button>
    }
  </section>
}

pub view JourneySteps(journey: Journey) {
  <div class="steps">
    <button disabled={journey.at == 0} on.click={reader.move_on(-1)}>
      <Icon name={icons.arrow_left}/>"Back"
    </button>
    <span>"Stop {journey.at + 1} of {journey.stops.size}"</span>
    <button class="primary" on.click={reader.move_on(1)}>
      if journey.at + 1 < journey.stops.size { "Next" } else { "Finish" }
      <Icon name={icons.arrow_right}/>
    </button>
  </div>
}
