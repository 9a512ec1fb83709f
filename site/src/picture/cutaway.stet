// The whole picture, painted from back to front.
import ../build/dam { Dam }
import ../reader
import ./projection { move_to, setback, whole_picture }
import ./scenery { Scenery }
import ./slab { Bedrock, Concrete, Lake, Paints, River }

pub view Cutaway() {
  area = whole_picture
  depth = reader.dam.shape.slices.size

  <svg
    class="cutaway"
    viewBox="{area.x} {area.y} {area.width} {area.height}"
    role="img"
    aria-label="A cutaway of {reader.dam.name}"
  >
    <Paints/>
    <g class="inked">
      <Scenery seed={reader.dam.seed} depth={depth}/>
      for z in reverse 0..depth { <Slice dam={reader.dam} z={z}/> }
    </g>
  </svg>
}

view Slice(dam: Dam, z: Int) {
  <g class="slice">
    <g transform={move_to(setback(F64(z)))}>
      <Lake shape={dam.shape}/>
      <Concrete shape={dam.shape}/>
      <River shape={dam.shape}/>
      <Bedrock/>
    </g>
  </g>
}
