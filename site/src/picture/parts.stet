// Each kind of part, drawn in its own block.
import ../hunt { Hideout }
import ../rules/caption { name_of }
import ../rules/plan { Plan }
import ./machines
import ./outdoors
import ./plant_rooms
import ./projection { move_to, top_left, units }
import ./staff_rooms

pub view PartPicture(plan: Plan, id: Int, is_ringed: Bool = false) {
  part = plan.parts[id]

  <g transform={move_to(top_left(part.block))}>
    if is_ringed {
      <rect
        class="ring"
        x="-4"
        y="-4"
        width={units(part.block.width) + 8.0}
        height={units(part.block.height) + 8.0}
        rx="6"
      />
    }
    match part.kind {
      :intake => <machines.Intake/>
      :turbine => <machines.Turbine/>
      :turbine_hall => <machines.TurbineHall/>
      :spillway_gate => <machines.SpillwayGate/>
      :fish_screen => <machines.FishScreen/>
      :fuse_box => <machines.FuseBox/>
      :elevator => <machines.Elevator height={units(part.block.height)}/>
      :entrance => <outdoors.Entrance/>
      :transformer => <outdoors.Transformer/>
      :pylon => <outdoors.Pylon/>
      :town => <outdoors.Town/>
      :control_room => <staff_rooms.ControlRoom/>
      :workshop => <staff_rooms.Workshop/>
      :canteen => <staff_rooms.Canteen/>
      :washroom => <staff_rooms.Washroom/>
      :bunk_room => <staff_rooms.BunkRoom/>
      :museum => <staff_rooms.Museum/>
      :laboratory => <staff_rooms.Laboratory/>
      :storeroom => <staff_rooms.Storeroom/>
      :filter => <plant_rooms.Filter/>
      :sewage_tank => <plant_rooms.SewageWorks/>
      :seep_gallery => <plant_rooms.DripGallery/>
      :pump_room => <plant_rooms.PumpRoom/>
      :switch_room => <plant_rooms.SwitchRoom/>
      :plumb_room => <plant_rooms.PlumbRoom/>
      :counting_window => <plant_rooms.CountingWindow/>
      :hatchery => <plant_rooms.Hatchery/>
      // Every slice draws its own share of these.
      :lake | :river => {}
    }
    if part.kind.is_room() {
      <text class="nameplate" x={units(part.block.width) / 2.0} y="10.5">{name_of(plan, id)}</text>
      <Hideout room={id} x={units(part.block.width) - 10.0} y={units(part.block.height) - 2.0}/>
    }
  </g>
}
