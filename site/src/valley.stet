// The view across the valley, with everyone in their place.
import icons { Icon }
import ./exchange { Reply }
import ./figures { Blower, Meadow }
import ./game
import ./harmony { StandingWaves }
import ./landscape { Landscape }
import ./shaping
import ./sketch { Sketch }
import ./terrain { Mountain, Point }

live range = terrain.range_of(game.tonight)

pub view Valley() {
  <section class="valley" aria-label="The valley">
    <Landscape range={@range} lit={game.lit} dusk={game.dusk}>
      if game.is_harmony { <StandingWaves/> }
    </Landscape>
    for mountain in @range {
      if game.lit.has(mountain.alp) { <Beacon summit={mountain.summit}/> }
      <Pasture mountain={mountain}/>
    }
    <Player/>
    if game.is_echoing {
      <Wavefront/>
      <button class="skip small ghost" on.click={game.settle()}>
        <Icon name={icons.fast_forward}/>"Skip ahead"
      </button>
    }
  </section>
}

view Beacon(summit: Point) {
  <div class="beacon" style.left="{summit.left()}%" style.top="{summit.top()}%">
    <svg viewBox="0 0 20 28" aria-hidden="true">
      <path d="M11 0c0 8 8 10 8 19a9 9 0 0 1-18 0q0-6 4-10l2 4q4-6 4-13" fill="#ff8a2a"/>
      <path d="M11 12c0 5 4 6 4 10a5 5 0 0 1-10 0q0-4 6-10" fill="#fff6c2"/>
    </svg>
  </div>
}

view Pasture(mountain: Mountain) {
  live reply: Reply? = game.latest?.reply_from(mountain.alp)
  live is_answering = @reply is some(reply) and reply.answered_at <= game.now < reply.ends_at()
  live is_in_chord =
    game.is_echoing and game.is_harmony and @reply is some(reply) and reply.ends_at() <= game.now

  (alp, spot) = (mountain.alp, mountain.pasture)

  <div class="pasture alp-{alp.name}" style.left="{spot.left()}%" style.top="{spot.top()}%">
    <svg viewBox="-195 -115 220 115" style.width="{100 - 8 * Int(alp)}%" aria-hidden="true">
      <g transform="scale(-1 1)">
        <Blower/>
        if @is_answering or @is_in_chord { <Rings/> }
      </g>
    </svg>
    <span>{alp.herder}</span>
    if @is_answering and @reply is some(reply) {
      beats_begun = (game.now - reply.answered_at) / exchange.beat_ms + 1
      <div class="bubble"><Sketch notes={reply.answer} until_beat={beats_begun}/></div>
    }
  </div>
}

view Player() {
  <svg class="player" viewBox="0 0 440 220" aria-hidden="true">
    <Meadow/>
    <g transform="translate(135 186)">
      <Blower/>
      if game.is_blowing or shaping.grip is not none { <Rings/> }
    </g>
  </svg>
}

// Sound spreading from a horn's bell.
view Rings() {
  <g transform="translate(178 -28)">
    for _ in 0..3 { <circle class="ring" r="130"/> }
  </g>
}

// The end of the call, on its way past the herders.
view Wavefront() {
  meters = game.latest?.meters_crossed(game.now) else return
  front = Point { x: terrain.x_at(meters, @range.size), y: 0.0 }

  if meters > 0.0 and front.left() < 110.0 {
    <div class="wavefront" style.left="{front.left()}%"></div>
  }
}
