// Panning and zooming.
import extra/zoomable { Zoom, Zoomable }

var zoom = Zoom.new()

pub view Frame(children: view()) {
  <Zoomable label="The dam" zoom={edit @zoom} fills wheel_zooms>children()</Zoomable>
}
