// A part in its own block: its drawing, and all that's put round it and over it.
import ../hunt { Hideout }
import ../reader
import ../rules/caption { name_of }
import ../rules/catalog { Kind }
import ../rules/plan { Plan }
import ./drawings { Drawing }
import ./outdoors { Insulators, transformer_outline }
import ./projection { area_of, move_to, top_left }
import ./props { red }

pub view PartPicture(plan: Plan, id: Int, is_ringed: Bool = false) {
  part = plan.parts[id]
  area = area_of(part.block)
  troubles = reader.troubles(:part(id))

  <g
    class.stalled={not troubles.is_empty()}
    class.lamps-out={troubles.has(:no_power) or troubles.has(:off)}
    transform={move_to(top_left(part.block))}
  >
    if is_ringed { <Ring width={area.width} height={area.height}/> }
    <Drawing kind={part.kind} height={area.height} troubles={troubles}/>
    if troubles.has(:no_power) {
      <Gloom kind={part.kind} width={area.width} height={area.height}/>
    }

    // The rest is over the gloom, so it stays bright.
    if part.kind == :transformer { <Insulators/> }
    if troubles.has(:off) { <OffSign kind={part.kind} x={area.width / 2.0}/> }
    if part.kind.is_room() {
      <text class="nameplate" x={area.width / 2.0} y="10.5">{name_of(plan, id)}</text>
      <Hideout room={id} x={area.width - 10.0} y={area.height - 2.0}/>
    }
  </g>
}

view Ring(width: F64, height: F64) {
  <rect class="ring" x="-4" y="-4" width={width + 8.0} height={height + 8.0} rx="6"/>
}

// Dims a part that has no power.
view Gloom(kind: Kind, width: F64, height: F64) {
  match kind {
    // A box would darken the scenery round these. The town's windows go dark instead.
    :pylon | :town => {}
    // This stands in the open too, but is solid enough to dim by its outline.
    :transformer => <path class="gloom" d={transformer_outline}/>
    // A gate works without power, so its water has to stay easy to see.
    :intake | :spillway_gate => <rect class="gloom thin" width={width} height={height}/>
    else => <rect class="gloom" width={width} height={height}/>
  }
}

// In a room, the sign hangs below the name.
view OffSign(kind: Kind, x: F64) {
  y = if kind.is_room() { 25.0 } else { 15.0 }

  <rect x={x - 17.0} y={y - 8.0} width="34" height="16" rx="2" fill={red}/>
  <text class="off-sign" x={x} y={y + 4.0}>"OFF"</text>
}
