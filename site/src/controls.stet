// The buttons that work the gates and the switches.
import ./reader
import ./rules/supply { Control, control_of }

table label_for(control: Control, is_closed: Bool) -> Str {
  :gate   | false => "Shut the gate"
  :gate   | true  => "Open the gate"
  :switch | false => "Switch off"
  :switch | true  => "Switch on"
}

// Draws the part's button, if it has one.
pub view Lever(part: Int) {
  control = control_of(reader.dam.plan.parts[part].kind) else return

  <div class="lever">
    <button class="primary" on.click={reader.flip(part)}>
      {label_for(control, reader.closed.has(part))}
    </button>
  </div>
}
