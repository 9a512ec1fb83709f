// All the scrolling that keeps the caption and its buttons in sight.
//
// This says what to scroll to, and when. What sticks, where the notice goes and how much room a
// scroll leaves are under "What stays in sight" in style.css. The tests of both are in sight/.
import ./reader

// The ids of the elements that are scrolled.
pub const caption_id = "caption"
pub const name_id = "caption-name"
pub const lever_id = "lever"
pub const steps_id = "steps"
pub const index_id = "index"

// This follows each pick and each stop of a journey, even if that thing was already picked.
pub action show_caption() {
  restart if running

  Window.scroll(caption_id, 0, 0)

  // In a small window the panel or the page scrolls too. If these don't all fit, the last win. The
  // name has a scroll margin that brings a gate's or a switch's button along.
  await next_draw()
  if not Window.find("#{index_id}:focus", "id").is_empty() { Window.scroll_into_view(index_id) }
  Window.scroll_into_view(name_id)
  if reader.journey is not none { Window.scroll_into_view(steps_id) }
}

// This follows the working of a gate or a switch. The notice may take the foot of the panel, just
// where the button was.
pub fn show_lever() { Window.scroll_into_view(lever_id) }

task start_welcome_at_its_top {
  run while reader.picked is none

  Window.scroll(caption_id, 0, 0)
}
