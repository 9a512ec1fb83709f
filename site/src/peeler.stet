// The row of slices under the picture.
import icons { Icon }
import widgets/tabs
import ./picture/conduits { color_of }
import ./picture/course { runs_in }
import ./picture/projection { area_of, line_through }
import ./picture/props { drained }
import ./picture/slab { outline }
import ./reader

pub view Peeler() {
  slices = List.filled_by(reader.depth, z => z)

  <div class="peeler">
    <button
      aria-label="Put back"
      aria-keyshortcuts="b"
      disabled={reader.front == 0}
      on.click={reader.peel_to(reader.front - 1)}
    >
      <Icon name={icons.undo_2}/><span class="wide-only">"Put back"</span>
    </button>
    <tabs.Tabs
      id="slices"
      aria-label="Slices, from front to back"
      items={slices}
      selected={reader.front}
      on.select={reader.peel_to(value)}
    >
      view label(z) {
        role = reader.dam.shape.slices.get(z) else return
        <Thumbnail z={z}/>
        <span>"{z + 1}. "<span class="role">"{role.title}"</span></span>
      }
    </tabs.Tabs>
    <button
      class="primary"
      aria-keyshortcuts="p"
      disabled={reader.front == reader.depth - 1}
      on.click={reader.peel_to(reader.front + 1)}
    >
      <Icon name={icons.layers}/>"Peel"
    </button>
  </div>
}

// A thumbnail shows its slice's share of the lit route, or else its larger conduits.
fn is_in_thumbnail(id: Int) -> Bool {
  if reader.picked is not none { return reader.lit_conduits.has(id) }
  reader.dam.plan.conduits[id].medium is not :wire | :drain | :water_pipe
}

view Thumbnail(z: Int) {
  plan = reader.dam.plan

  <svg class="thumbnail" viewBox="140 -550 860 560" aria-hidden="true">
    <path
      d="{line_through(outline(reader.dam.shape))}Z"
      fill="#d9d2c2"
      stroke="#8f8673"
      stroke-width="10"
    />
    for id, part in plan.parts key id {
      if part.block.z != z or part.kind.is_open_water() or part.kind == :town { continue }
      area = area_of(part.block)
      <rect
        x={area.x}
        y={area.y}
        width={area.width}
        height={area.height}
        fill={if reader.lit_parts.has(id) { "#3a322b" } else { "#b5ac99" }}
      />
    }
    for id, conduit in plan.conduits key id {
      if not is_in_thumbnail(id) { continue }
      for i, run in runs_in(reader.dam, id, z) key i {
        <path
          d={run.line()}
          stroke-linecap="round"
          fill="none"
          stroke={color_of(conduit.medium)}
          stroke-width="24"
        />
        if reader.flow(id) == :empty {
          <path
            d={run.line()}
            stroke-linecap="round"
            fill="none"
            stroke={drained}
            stroke-width="16"
          />
        }
      }
    }
  </svg>
}
