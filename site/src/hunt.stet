// A game of hide and seek: three strays have got into the dam, and each is in a different slice.
import json { Json }
import storage
import ./build/dam { Seed }
import ./reader
import ./rules/hideouts { Stray, hideouts_in }

// The seed is kept with each find, so that it's still found on coming back to that dam.
data Find is Json { seed: Seed, stray: Stray }

// They last as long as the tab, so the next child at this computer has the strays to find too.
live finds = storage.slot("finds", List<Find>(), area: :session)

live hideouts = hideouts_in(reader.dam.plan, reader.dam.seed)

fn is_found(stray: Stray) -> Bool { @finds.value.has(Find { seed: reader.dam.seed, stray }) }

fn find(stray: Stray) {
  latest = Find { seed: reader.dam.seed, stray }
  @finds.change(all => if not all.has(latest) { all.push(latest) })
}

// Draws whichever stray is in this room, with its feet at x and y.
pub view Hideout(room: Int, x: F64, y: F64) {
  stray = @hideouts.get(room) else return

  <g
    data-stray={stray.name}
    transform="translate({x} {y}) scale(0.8)"
    role="presentation"
    on.click={
      event.stop_propagation()
      find(stray)
    }
  >
    <circle
      cy="-7"
      r="14"
      fill="transparent"
      stroke={if is_found(stray) { "#d5503c" } else { "none" }}
      stroke-width="2.5"
    />
    <Portrait stray={stray}/>
  </g>
}

// A room's caption has its stray too, where the keyboard can reach it.
pub view Sighting(room: Int) {
  stray = @hideouts.get(room) else return

  <button class="sighting" on.click={find(stray)}>
    <Badge stray={stray}/>
    if is_found(stray) { "You found the {stray.name}!" } else { "There's the {stray.name}!" }
  </button>
}

pub view Checklist() {
  <section class="hunt">
    <h3 role="status">
      if Stray.all.all(stray => is_found(stray)) {
        "You found them all!"
      } else {
        "Who's hiding? Find and tap them"
      }
    </h3>
    for stray in Stray.all {
      <span class.found={is_found(stray)}>
        <Badge stray={stray}/>
        if is_found(stray) { "{stray.title} ✓" } else { {stray.title} }
      </span>
    }
  </section>
}

view Badge(stray: Stray) {
  <svg class="inked portrait" viewBox="-12 -19 24 21" aria-hidden="true">
    <Portrait stray={stray}/>
  </svg>
}

view Portrait(stray: Stray) {
  match stray {
    :cat => {
      <path d="M4-1Q11-1 9-10" fill="none" stroke="#c9701f" stroke-width="2"/>
      <path d="M-5 0Q-7-10-1-10T6 0Z" fill="#f0a04b"/>
      <path d="M-7-17l3.5 2.5h3L3-17V-11Q2-7-2-7T-7-11Z" fill="#f0a04b"/>
      <path d="M-4-11.5h.1M0-11.5h.1" stroke-width="1.4"/>
    }
    :duck => {
      <path d="M-6-12l-5 1.5L-6-9Z" fill="#f08a2c"/>
      <path d="M-5-7A4.2 4.2 0 1 1 0-7Q4-6 8-10 10 0 0 0T-5-7Z" fill="#ffdf4f"/>
      <path d="M-4-11.5h.1M0-4q3 1 4-1" fill="none" stroke-width="1.2"/>
    }
    :frog => {
      <path d="M-10 0Q-11-7-5-6H5Q11-7 10 0Z" fill="#4f9e48"/>
      <path d="M-5 0Q-8-6-6-10a2.8 2.8 0 1 1 5-1H1a2.8 2.8 0 1 1 5 1Q8-6 5 0Z" fill="#72c463"/>
      <path d="M-3.8-11.5h.1M3.8-11.5h.1M-3.5-7Q0-4 3.5-7" fill="none" stroke-width="1.2"/>
    }
  }
}
