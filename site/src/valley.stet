// The view across the valley, with everyone in their place.
import ./evening { Evening }
import ./figures { Blower, Meadow }
import ./landscape { Landscape }
import ./terrain { Mountain }

live range = terrain.range_of(Evening(1))

pub view Valley() {
  <section class="valley" aria-label="The valley">
    <Landscape range={@range} lit={[]} dusk={0.0}/>
    for mountain in @range { <Pasture mountain={mountain}/> }
    <Player/>
  </section>
}

view Pasture(mountain: Mountain) {
  alp = mountain.alp

  <div
    class="pasture alp-{alp.name}"
    style.left="{mountain.pasture.left()}%"
    style.top="{mountain.pasture.top()}%"
  >
    <svg viewBox="-195 -115 220 115" style.width="{100 - 8 * Int(alp)}%" aria-hidden="true">
      <g transform="scale(-1 1)"><Blower/></g>
    </svg>
    <span>{alp.herder}</span>
  </div>
}

view Player() {
  <svg class="player" viewBox="0 0 440 220" aria-hidden="true">
    <Meadow/>
    <g transform="translate(135 186)"><Blower/></g>
  </svg>
}
