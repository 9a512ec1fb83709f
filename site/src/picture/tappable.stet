import ../reader
import ../rules/plan { Thing }

// Wraps a thing's drawing, so that a tap on it picks it. The keyboard's way is the panel's index.
pub view Tappable(thing: Thing, children: view()) {
  <g
    class="tappable"
    role="presentation"
    data-part={if thing is :part(id) { id }}
    data-conduit={if thing is :conduit(id) { id }}
    on.click={
      event.stop_propagation()
      reader.pick(thing)
    }
  >
    children()
  </g>
}
