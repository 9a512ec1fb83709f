// Which drawing each kind of part has.
import ../rules/catalog { Kind }
import ../rules/trouble { Trouble }
import ./machines
import ./outdoors
import ./plant_rooms
import ./staff_rooms

pub view Drawing(kind: Kind, height: F64, troubles: [Trouble]) {
  match kind {
    :intake => <machines.Intake is_shut={troubles.has(:shut)}/>
    :turbine => <machines.Turbine is_dry={troubles.has(:no_water)}/>
    :turbine_hall => <machines.TurbineHall/>
    :spillway_gate => <machines.SpillwayGate is_shut={troubles.has(:shut)}/>
    :fish_screen => <machines.FishScreen/>
    :fuse_box => <machines.FuseBox is_off={troubles.has(:off)}/>
    :elevator => <machines.Elevator height={height}/>
    :entrance => <outdoors.Entrance/>
    :transformer => <outdoors.Transformer/>
    :pylon => <outdoors.Pylon/>
    :town => <outdoors.Town is_dark={troubles.has(:no_power)}/>
    :control_room => <staff_rooms.ControlRoom/>
    :workshop => <staff_rooms.Workshop/>
    :canteen => <staff_rooms.Canteen/>
    :washroom => <staff_rooms.Washroom/>
    :bunk_room => <staff_rooms.BunkRoom/>
    :museum => <staff_rooms.Museum/>
    :laboratory => <staff_rooms.Laboratory/>
    :storeroom => <staff_rooms.Storeroom/>
    :filter => <plant_rooms.Filter/>
    :sewage_tank => <plant_rooms.SewageWorks/>
    :seep_gallery => <plant_rooms.DripGallery/>
    :pump_room => <plant_rooms.PumpRoom/>
    :switch_room => <plant_rooms.SwitchRoom is_off={troubles.has(:off)}/>
    :plumb_room => <plant_rooms.PlumbRoom/>
    :counting_window => <plant_rooms.CountingWindow/>
    :hatchery => <plant_rooms.Hatchery/>
    // Every slice draws its own share of these.
    :lake | :river => {}
  }
}
