// Dims the dam, and draws the lit route over it, in every slice at once.
import ../build/dam { Dam }
import ../reader
import ../rules/plan { Conduit, Thing }
import ../rules/route { is_at }
import ./conduits { ConduitRun, glow_of }
import ./course { course_of, runs_in }
import ./layers { Layer, layer_of }
import ./markers { Markers }
import ./open_water { OpenWater }
import ./parts { PartPicture }
import ./projection { line_through, move_to, setback }
import ./slab { Backdrop }
import ./tappable { Tappable }

// On a route with more parts than this, those that the caption doesn't name are faint.
const crowd = 11

// The numbers' places depend on the order of painting, so change that in layers.stet.
pub view XRay(dam: Dam, picked: Thing) {
  <Backdrop class="veil" class.thin={reader.journey is not none}/>
  <g class="xray">
    for layer in Layer.all { <LitLayer dam={dam} picked={picked} layer={layer}/> }
    <Markers plan={dam.plan} picked={picked} parts={reader.mentioned} front={reader.front}/>
  </g>
}

view LitLayer(dam: Dam, picked: Thing, layer: Layer) {
  plan = dam.plan

  match layer {
    :open_water => {
      for id in reader.lit_parts {
        if layer_of(plan, id, picked, reader.mentioned) == layer { <LitWater dam={dam} id={id}/> }
      }
    }
    :far => {
      conduits = reader.lit_conduits.filter(id => not is_at(plan, id, picked))
      parts = plan.part_ids().filter(
        id => reader.lit_parts.has(id) and layer_of(plan, id, picked, reader.mentioned) == layer
      )
      <g class="far" class.crowded={reader.lit_parts.size > crowd}>
        <Lit dam={dam} conduits={conduits} parts={parts}/>
      </g>
    }
    :near => {
      conduits =
        reader.lit_conduits.filter(id => is_at(plan, id, picked) and picked != :conduit(id))
      <Lit dam={dam} conduits={conduits} parts={reader.mentioned}/>
    }
    :picked => <Lit dam={dam} conduits={own_conduit(picked)} parts={own_part(picked)}/>
  }
}

fn own_part(thing: Thing) -> List<Int> {
  if thing is :part(id) { [id] } else { [] }
}

fn own_conduit(thing: Thing) -> List<Int> {
  if thing is :conduit(id) { [id] } else { [] }
}

// The slices go from back to front, as `rank_of` in layers.stet expects.
view Lit(dam: Dam, conduits: [Int], parts: [Int]) {
  for id in conduits { <Glow dam={dam} id={id}/> }
  for z in reverse 0..dam.shape.slices.size {
    <g class="lit-slice" transform={move_to(setback(F64(z)))}>
      for id in conduits { <LitRuns dam={dam} id={id} z={z}/> }
      for id in parts {
        part = dam.plan.parts[id]
        if part.block.z != z or part.kind.is_open_water() { continue }
        <Tappable thing={:part(id)}>
          <PartPicture plan={dam.plan} id={id} is_ringed={reader.picked == some(:part(id))}/>
        </Tappable>
      }
    </g>
  }
}

// Open water is lit in the front slice, and faintly in any other where the route meets it.
view LitWater(dam: Dam, id: Int) {
  for z in reverse 0..dam.shape.slices.size {
    if z != reader.front
        and not reader.lit_conduits.any(lit => meets(dam.plan.conduits[lit], id, z)) {
      continue
    }
    <g class.faint={z != reader.front} transform={move_to(setback(F64(z)))}>
      <OpenWater dam={dam} id={id} z={z} has_wildlife={z == reader.front}/>
    </g>
  }
}

fn meets(conduit: Conduit, part: Int, z: Int) -> Bool {
  (conduit.from == part and conduit.path.first()?.z == z)
    or (conduit.to == part and conduit.path.last()?.z == z)
}

view Glow(dam: Dam, id: Int) {
  line = line_through(course_of(dam, id).map(waypoint => waypoint.in_picture()))

  <Tappable thing={:conduit(id)}>
    <g data-lit={id} fill="none" stroke={glow_of(dam.plan.conduits[id].medium)}>
      <path class="halo" d={line}/>
      <path class="beam" d={line}/>
      match reader.flow(id) {
        :moving => <path class="flecks" d={line} stroke="white" stroke-width="1.8"/>
        :still => {}
        :empty => <path class="hollow" d={line}/>
      }
    </g>
  </Tappable>
}

// Away from the front slice, a conduit is just its glow. The ladder is worth seeing whole.
view LitRuns(dam: Dam, id: Int, z: Int) {
  medium = dam.plan.conduits[id].medium

  if medium is :wire | :power_line or (z != reader.front and medium != :ladder) { return }
  for i, run in runs_in(dam, id, z) key i {
    <Tappable thing={:conduit(id)}>
      <ConduitRun dam={dam} medium={medium} run={run} flow={reader.flow(id)}/>
    </Tappable>
  }
}
