import ../build/dam { Dam }
import ./slab { Lake, River }
import ./tappable { Tappable }
import ./wildlife { LakeLife, RiverLife }

// One slice's share of the lake or the river, whichever part `id` is.
pub view OpenWater(dam: Dam, id: Int, z: Int, has_wildlife: Bool) {
  <Tappable thing={:part(id)}>
    if dam.plan.parts[id].kind == :lake {
      <Lake shape={dam.shape}/>
      if has_wildlife { <LakeLife dam={dam} z={z}/> }
    } else {
      <River shape={dam.shape}/>
      if has_wildlife { <RiverLife dam={dam} z={z}/> }
    }
  </Tappable>
}
