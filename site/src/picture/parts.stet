// Each kind of part, drawn in its own block.
import ../rules/plan { Part }
import ./machines
import ./outdoors
import ./projection { move_to, top_left, units }
import ./props { Chamber }

pub view PartPicture(part: Part) {
  <g transform={move_to(top_left(part.block))}>
    match part.kind {
      :intake => <machines.Intake/>
      :turbine => <machines.Turbine/>
      :turbine_hall => <machines.TurbineHall/>
      :spillway_gate => <machines.SpillwayGate/>
      :fish_screen => <machines.FishScreen/>
      :fuse_box => <machines.FuseBox/>
      :elevator => <machines.Elevator height={units(part.block.height)}/>
      :entrance => <outdoors.Entrance/>
      :transformer => <outdoors.Transformer/>
      :pylon => <outdoors.Pylon/>
      :town => <outdoors.Town/>
      else => <Chamber wall="#fff3d1"/>
    }
  </g>
}
