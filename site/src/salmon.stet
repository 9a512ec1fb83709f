// The chooser of the dam's kind of salmon.
import ./reader
import ./rules/ladder { Salmon }
import ./words { about_too_steep }

pub view SalmonChooser() {
  too_weak = Salmon.all.filter(kind => not reader.dam.fishway.ladder.can_be_climbed_by(kind))

  <div class="chooser">
    <label>
      "Kind of salmon"
      <select
        value={reader.dam.salmon}
        aria-describedby={if not too_weak.is_empty() { "too-steep" }}
        on.change={reader.choose(value)}
      >
        for kind in Salmon.all {
          <option value={kind.name} disabled={too_weak.has(kind)}>{kind.label}</option>
        }
      </select>
    </label>
    if not too_weak.is_empty() { <small id="too-steep">{about_too_steep(too_weak)}</small> }
  </div>
}
