import icons { Icon }
import ./build/dam { Seed }
import ./camera
import ./picture/cutaway { Cutaway }
import ./reader

view Page() at "/" {
  <title>"{reader.dam.name} · Inside the Great Dam"</title>
  <main class="book light">
    <header>
      <h1>"Inside the Great Dam"</h1>
      <SeedPicker key={reader.dam.seed}/>
      <button class="primary" on.click={reader.visit_another()}>
        <Icon name={icons.dices}/>"New dam"
      </button>
    </header>
    <div class="stage"><camera.Frame><Cutaway/></camera.Frame></div>
  </main>
}

view SeedPicker() {
  var seed: Seed? = reader.dam.seed

  <form class="seed" on.submit={if @seed is some(seed) { reader.visit(seed) }}>
    <label>"Dam no." <input inputmode="numeric" required value={edit @seed}/></label>
    <button>"Build"</button>
  </form>
}
