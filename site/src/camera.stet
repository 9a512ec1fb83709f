// Panning and zooming, by the reader's hand or by a glide.
import extra/zoomable { Zoom, Zoomable }
import ./picture/geometry { Point }
import ./picture/projection { whole_picture }

var zoom = Zoom.new()

// Where the camera is gliding to.
var goal: Zoom? = none

// This turns false as soon as the reader touches the picture, so the camera never fights them.
var is_tracking = false

pub view Frame(children: view()) {
  <div class="frame" on.pointerdown={let_go()} on.wheel={let_go()} on.keydown={let_go()}>
    <Zoomable label="The dam" zoom={edit @zoom} most={12.0} fills wheel_zooms>children()</Zoomable>
  </div>
}

fn let_go() {
  @goal = none
  @is_tracking = false
}

pub fn show_all() {
  @goal = Zoom.new()
  @is_tracking = false
}

// There's no need to move if the whole picture shows.
pub fn pan_to(point: Point) {
  if @zoom.scale > 1.0 { @goal = centered_on(point, @zoom.scale) }
}

pub fn start_tracking() { @is_tracking = true }

pub fn track(point: Point) {
  close_up = if Window.size().0 < 700 { 4.0 } else { 2.3 }
  if @is_tracking { @goal = centered_on(point, close_up) }
}

fn centered_on(point: Point, scale: F64) -> Zoom {
  area = whole_picture
  Zoom.new(scale, (point.x - area.x) / area.width, (point.y - area.y) / area.height)
}

pub fn prefers_stillness() -> Bool { Window.matches_media("(prefers-reduced-motion: reduce)") }

task glide {
  run while @goal is not none

  var last_frame = await Window.next_frame()
  loop {
    now = await Window.next_frame()
    target = @goal else return
    @zoom = blend(@zoom, target, 1.0 - ((last_frame - now) / 220.0).exp())
    last_frame = now
    if prefers_stillness() or is_close(@zoom, target) {
      @zoom = target
      @goal = none
    }
  }
}

fn blend(from: Zoom, to: Zoom, share: F64) -> Zoom {
  middle = Point(from.x, from.y).toward(Point(to.x, to.y), share)
  Zoom.new(from.scale + (to.scale - from.scale) * share, middle.x, middle.y)
}

fn is_close(a: Zoom, b: Zoom) -> Bool {
  (a.scale - b.scale).abs() + (a.x - b.x).abs() + (a.y - b.y).abs() < 0.0005
}
