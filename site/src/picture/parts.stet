// Each kind of part, drawn in its own block.
import ../rules/plan { Part }
import ./projection { move_to, top_left, units }

pub view PartPicture(part: Part) {
  <g transform={move_to(top_left(part.block))}>
    <rect width={units(part.block.width)} height={units(part.block.height)} fill="#fff3d1"/>
  </g>
}
