// The order in which a lit route is painted. XRay paints by it, and marker_places.stet keeps each
// number off whatever it puts on top, so a change here moves the numbers too.
import ../rules/plan { Plan, Thing }

// These go from the bottom up. `near` has what the caption names, and `far` the rest of the route.
// What's picked comes last, so that nothing from a slice in front of it can hide it.
pub type Layer = open_water | far | near | picked

pub fn layer_of(plan: Plan, id: Int, picked: Thing, named: [Int]) -> Layer {
  if plan.parts[id].kind.is_open_water() { return :open_water }
  if picked == :part(id) { return :picked }
  if named.has(id) { :near } else { :far }
}

// A part is painted over those of lower rank. Within a layer, the slices go from back to front.
pub fn rank_of(plan: Plan, id: Int, picked: Thing, named: [Int]) -> (Int, Int) {
  (Int(layer_of(plan, id, picked, named)), -plan.parts[id].block.z)
}
