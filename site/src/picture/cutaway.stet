// The whole picture, painted from back to front.
import ../build/dam { Dam }
import ../reader
import ../rules/grid { Cell }
import ./conduits { ConduitRun }
import ./course { runs_in }
import ./open_water { OpenWater }
import ./parts { PartPicture }
import ./projection { move_to, setback, whole_picture }
import ./scenery { Scenery }
import ./slab { Backdrop, Bedrock, Concrete, Paints }
import ./tappable { Tappable }
import ./traveler { Traveler }
import ./wildlife { Fossils }
import ./xray { XRay }

pub view Cutaway() {
  area = whole_picture

  <svg
    class="cutaway"
    viewBox="{area.x} {area.y} {area.width} {area.height}"
    style.--shape={area.width / area.height}
    role="img"
    aria-label="A cutaway of {reader.dam.name}"
  >
    <Paints/>
    <g
      class="inked"
      color={reader.dam.salmon.color}
      role="presentation"
      on.click={reader.put_down()}
    >
      <Backdrop class="sky"/>
      <Scenery seed={reader.dam.seed} depth={reader.depth}/>
      for z in reverse 0..reader.depth { <Slice dam={reader.dam} z={z}/> }
      if reader.picked is some(picked) { <XRay dam={reader.dam} picked={picked}/> }
      if reader.journey is some(journey) {
        <Traveler key="{journey.system.name} {journey.at}" journey={journey}/>
      }
    </g>
  </svg>
}

view Slice(dam: Dam, z: Int) {
  is_open = z == reader.front or z == reader.last_front

  <g class="slice" class.front={z == reader.front} class.peeled={z < reader.front}>
    <g transform={move_to(setback(F64(z)))}>
      <OpenWater dam={dam} id={dam.plan.first_of(:lake)} z={z} has_wildlife={is_open}/>
      <Concrete shape={dam.shape}/>
      <OpenWater dam={dam} id={dam.plan.first_of(:river)} z={z} has_wildlife={is_open}/>
      <Bedrock/>
      if is_open { <Fossils dam={dam} z={z}/> }
      <Contents dam={dam} z={z} is_open={is_open}/>
    </g>
  </g>
}

// A slice that's covered draws only what stands out in the open air.
view Contents(dam: Dam, z: Int, is_open: Bool) {
  for id, part in dam.plan.parts key id {
    block = part.block
    if block.z != z or part.kind.is_open_water() { continue }
    if is_open or not dam.shape.is_concrete(Cell { x: block.x, y: block.y, z }) {
      <Tappable thing={:part(id)}><PartPicture plan={dam.plan} id={id}/></Tappable>
    }
  }
  for id, conduit in dam.plan.conduits key id {
    if not is_open and conduit.medium is not :spillway | :power_line { continue }
    for i, run in runs_in(dam, id, z) key i {
      <Tappable thing={:conduit(id)}>
        <ConduitRun dam={dam} medium={conduit.medium} run={run} flow={reader.flow(id)}/>
      </Tappable>
    }
  }
}
