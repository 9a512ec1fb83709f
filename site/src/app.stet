import icons { Icon }
import widgets/shortcuts
import widgets/tabs
import ./camera
import ./controls { Notice }
import ./panel { Panel }
import ./peeler { Peeler }
import ./picture/cutaway { Cutaway }
import ./reader

type Shortcut = peel | put_back | close

const commands = [
  shortcuts.Command { id: Shortcut.peel, label: "Peel a slice", keys: "p" },
  shortcuts.Command { id: Shortcut.put_back, label: "Put a slice back", keys: "b" },
  shortcuts.Command { id: Shortcut.close, label: "Close the caption", keys: "escape" },
]

fn run_shortcut(shortcut: Shortcut) {
  match shortcut {
    :peel => reader.peel_to(reader.front + 1)
    :put_back => reader.peel_to(reader.front - 1)
    :close => reader.put_down()
  }
}

view Page() at "/" {
  var listener = shortcuts.Listener()

  <title>"{reader.dam.name} · Inside the Great Dam"</title>
  <main
    class="book light"
    on.keydown={if @listener.press(event, commands) is some(id) { run_shortcut(id) }}
  >
    <header>
      <h1>"Inside the Great Dam"</h1>
      <SeedPicker key={reader.dam.seed}/>
      <button on.click={reader.visit_another()}>
        <Icon name={icons.dices}/>"New dam"
      </button>
    </header>
    <tabs.Panel id="slices" class="stage">
      <camera.Frame><Cutaway/></camera.Frame>
      <Notice/>
    </tabs.Panel>
    <Peeler/>
    <Panel/>
  </main>
}

view SeedPicker() {
  <form class="seed" on.submit={reader.visit(form)}>
    <label>"Dam no." <input name="seed" inputmode="numeric" value={reader.dam.seed}/></label>
    <button>"Build"</button>
  </form>
}
