// Each kind of part, drawn in its own block.
import ../hunt { Hideout }
import ../reader
import ../rules/caption { name_of }
import ../rules/plan { Plan }
import ./machines
import ./outdoors
import ./plant_rooms
import ./projection { move_to, top_left, units }
import ./props { red }
import ./staff_rooms

pub view PartPicture(plan: Plan, id: Int, is_ringed: Bool = false) {
  part = plan.parts[id]
  troubles = reader.troubles(:part(id))
  is_closed = troubles.has(:shut) or troubles.has(:off)
  is_dark = troubles.has(:no_power)

  <g
    class.stalled={not troubles.is_empty()}
    class.lamps-out={is_dark or troubles.has(:off)}
    transform={move_to(top_left(part.block))}
  >
    if is_ringed {
      <rect
        class="ring"
        x="-4"
        y="-4"
        width={units(part.block.width) + 8.0}
        height={units(part.block.height) + 8.0}
        rx="6"
      />
    }
    match part.kind {
      :intake => <machines.Intake is_shut={is_closed}/>
      :turbine => <machines.Turbine is_dry={troubles.has(:no_water)}/>
      :turbine_hall => <machines.TurbineHall/>
      :spillway_gate => <machines.SpillwayGate is_shut={is_closed}/>
      :fish_screen => <machines.FishScreen/>
      :fuse_box => <machines.FuseBox is_off={is_closed}/>
      :elevator => <machines.Elevator height={units(part.block.height)}/>
      :entrance => <outdoors.Entrance/>
      :transformer => <outdoors.Transformer is_dark={is_dark}/>
      :pylon => <outdoors.Pylon/>
      :town => <outdoors.Town is_dark={is_dark}/>
      :control_room => <staff_rooms.ControlRoom/>
      :workshop => <staff_rooms.Workshop/>
      :canteen => <staff_rooms.Canteen/>
      :washroom => <staff_rooms.Washroom/>
      :bunk_room => <staff_rooms.BunkRoom/>
      :museum => <staff_rooms.Museum/>
      :laboratory => <staff_rooms.Laboratory/>
      :storeroom => <staff_rooms.Storeroom/>
      :filter => <plant_rooms.Filter/>
      :sewage_tank => <plant_rooms.SewageWorks/>
      :seep_gallery => <plant_rooms.DripGallery/>
      :pump_room => <plant_rooms.PumpRoom/>
      :switch_room => <plant_rooms.SwitchRoom is_off={is_closed}/>
      :plumb_room => <plant_rooms.PlumbRoom/>
      :counting_window => <plant_rooms.CountingWindow/>
      :hatchery => <plant_rooms.Hatchery/>
      // Every slice draws its own share of these.
      :lake | :river => {}
    }
    // The sign, the name and the stray come after this, so that they aren't dimmed.
    if is_dark and part.kind is not :transformer | :pylon | :town {
      <rect
        class="gloom"
        class.thin={part.kind is :intake | :spillway_gate}
        width={units(part.block.width)}
        height={units(part.block.height)}
      />
    }
    if troubles.has(:off) {
      <OffSign x={units(part.block.width) / 2.0} y={if part.kind.is_room() { 25.0 } else { 15.0 }}/>
    }
    if part.kind.is_room() {
      <text class="nameplate" x={units(part.block.width) / 2.0} y="10.5">{name_of(plan, id)}</text>
      <Hideout room={id} x={units(part.block.width) - 10.0} y={units(part.block.height) - 2.0}/>
    }
  </g>
}

view OffSign(x: F64, y: F64) {
  <rect x={x - 17.0} y={y - 8.0} width="34" height="16" rx="2" fill={red}/>
  <text class="off-sign" x={x} y={y + 4.0}>"OFF"</text>
}
