// The buttons that work the gates and the switches, and the notice of what they've stopped.
import ./reader
import ./rules/supply { Control, control_of }
import ./rules/trouble { count_losses }
import ./sight
import ./words { about_losses }

table label_for(control: Control, is_closed: Bool) -> Str {
  :gate   | false => "Shut the gate"
  :gate   | true  => "Open the gate"
  :switch | false => "Switch off"
  :switch | true  => "Switch on"
}

// Draws the part's button, if it has one.
pub view Lever(part: Int) {
  control = control_of(reader.dam.plan.parts[part].kind) else return

  <div id={sight.lever_id} class="lever">
    <button class="primary" on.click={reader.flip(part)}>
      {label_for(control, reader.closed.has(part))}
    </button>
  </div>
}

// The status is there even while it's empty, or a screen reader would miss its first words.
pub view Notice() {
  is_due = not reader.closed.is_empty()

  <div class.notice={is_due}>
    <div role="status">
      if is_due {
        {about_losses(count_losses(reader.dam.plan, reader.stopped))}
      }
    </div>
    if is_due {
      <button on.click={reader.start_everything()}>"Start everything again"</button>
    }
  </div>
}
