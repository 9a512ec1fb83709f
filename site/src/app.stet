import icons { Icon }
import widgets/tabs
import ./build/dam { Seed }
import ./camera
import ./panel { Panel }
import ./peeler { Peeler }
import ./picture/cutaway { Cutaway }
import ./reader

view Page() at "/" {
  <title>"{reader.dam.name} · Inside the Great Dam"</title>
  <main class="book light">
    <header>
      <h1>"Inside the Great Dam"</h1>
      <SeedPicker key={reader.dam.seed}/>
      <button on.click={reader.visit_another()}>
        <Icon name={icons.dices}/>"New dam"
      </button>
    </header>
    <tabs.Panel id="slices" class="stage"><camera.Frame><Cutaway/></camera.Frame></tabs.Panel>
    <Peeler/>
    <Panel/>
  </main>
}

view SeedPicker() {
  var seed: Seed? = reader.dam.seed

  <form class="seed" on.submit={if @seed is some(seed) { reader.visit(seed) }}>
    <label>"Dam no." <input inputmode="numeric" required value={edit @seed}/></label>
    <button>"Build"</button>
  </form>
}
