// The words beside the picture.
import icons { Icon }
import ./controls { Lever }
import ./hunt { Checklist, Sighting }
import ./journeys { JourneyPicker, JourneySteps }
import ./picture/conduits { color_of }
import ./picture/legend { Legend }
import ./reader
import ./rules/caption { Mention, caption_of, name_of }
import ./rules/grid { cell_centimeters }
import ./rules/plan { Thing }
import ./salmon { SalmonChooser }
import ./sight
import ./words { about_trouble, explain, ladder_facts }

pub view Panel() {
  <aside class="panel">
    <JourneyPicker/>
    if reader.journey is some(journey) { <JourneySteps journey={journey}/> }
    <div
      id={sight.caption_id}
      class="caption"
      role="region"
      aria-label="Caption"
      aria-live="polite"
      tabindex="0"
    >
      if reader.picked is some(thing) { <ThingCaption thing={thing}/> } else { <Welcome/> }
    </div>
    <Checklist/>
    <Index/>
  </aside>
}

view Welcome() {
  dam = reader.dam
  turbines = dam.plan.parts.count(part => part.kind == :turbine)

  <h2>{dam.name}</h2>
  <p class="facts">
    "It stands {dam.shape.crest * cell_centimeters / 100} meters tall, and hides {turbines} turbines and a fish ladder. "
    {ladder_facts(dam)}
  </p>
  <SalmonChooser/>
  <ul class="hints">
    <li><Icon name={icons.pointer}/><span><b>"Tap"</b>" anything to light up its route."</span></li>
    <li><Icon name={icons.layers}/><span><b>"Peel"</b>" a slice to see what's behind."</span></li>
    <li><Icon name={icons.zoom_in}/><span><b>"Pinch or scroll"</b>" to zoom, then drag."</span></li>
    <li>
      <Icon name={icons.power}/>
      <span><b>"Shut"</b>" a gate or switch off a fuse box. Tap one, and see what stops."</span>
    </li>
  </ul>
  <Legend dam={dam}/>
}

view ThingCaption(thing: Thing) {
  caption = caption_of(reader.dam.plan, thing)

  <header id={sight.name_id}>
    <h2>{caption.title}</h2>
    <button class="ghost icon" aria-label="Close" on.click={reader.put_down()}>
      <Icon name={icons.x}/>
    </button>
  </header>
  if thing is :part(id) { <Lever part={id}/> }
  for trouble in reader.troubles(thing) { <p class="trouble">{about_trouble(trouble)}</p> }
  <p class="facts">{explain(reader.dam, thing)}</p>
  if thing is :conduit(id) and reader.dam.plan.conduits[id].medium == :ladder { <SalmonChooser/> }
  if thing is :part(id) { <Sighting room={id}/> }
  <section class="fed-by">
    <h3>"What feeds it"</h3>
    <Mentions mentions={caption.fed_by} if_none="Nothing. Its route starts here."/>
  </section>
  <section class="feeds">
    <h3>"What it feeds"</h3>
    <Mentions mentions={caption.feeds} if_none="Nothing. Its route ends here."/>
  </section>
}

view Mentions(mentions: [Mention], if_none: Str) {
  if mentions.is_empty() { <p class="muted">{if_none}</p> }
  for i, mention in mentions key i {
    <button
      class="plain mention"
      style.--system={color_of(mention.medium)}
      on.click={reader.go_to(:part(mention.part))}
    >
      if reader.mentioned.find(mention.part) is some(at) { <span class="key">{at + 1}</span> }
      " "
      <b>{name_of(reader.dam.plan, mention.part)}</b>
      " "
      <small>
        "by {mention.medium.title.lower_ascii()}"
        if reader.stopped.has(mention.conduit) { <span class="mark">" stopped"</span> }
      </small>
    </button>
  }
}

// Like a book's index, this reaches every part and conduit without a pointer.
view Index() {
  live entries =
    reader.dam.plan.things().sorted_by(thing => (thing is :conduit(_), entry_for(thing)))

  chosen = if reader.picked is some(picked) { @entries.find(picked) } else { none }

  <select
    id={sight.index_id}
    aria-label="Look up a part"
    value={chosen}
    on.change={if value is some(at) { reader.go_to(@entries[at]) } else { reader.put_down() }}
  >
    <option value="">"Look up a part…"</option>
    for at, thing in @entries key at {
      if at == reader.dam.plan.parts.size { <hr/> }
      <option value="{at}">{entry_for(thing)}</option>
    }
  </select>
}

fn entry_for(thing: Thing) -> Text {
  plan = reader.dam.plan
  match thing {
    :part(id) => name_of(plan, id)
    :conduit(id) => {
      conduit = plan.conduits[id]
      "{conduit.medium.title} from {name_of(plan, conduit.from)} to {name_of(plan, conduit.to)}"
    }
  }
}
