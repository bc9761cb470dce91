// The sky, the mountains and the lake. `dusk` runs from 0 at the start of an evening to 1 at night.
import ./evening { Alp }
import ./terrain { Mountain }

const far_ridge = terrain.ridge(seed: 3, top: 215.0)
const near_ridge = terrain.ridge(seed: 8, top: 285.0)
const far_forest = terrain.forest(seed: 1, top: 432.0)
const near_forest = terrain.forest(seed: 4, top: 452.0)
const stars = terrain.stars()

// The children are drawn in the sky, behind the mountains.
pub view Landscape(range: [Mountain], lit: [Alp], dusk: F64, children: view()) {
  <div class="sky"></div>
  <svg class="night" style.opacity={dusk} aria-hidden="true">
    for i, star in stars key i {
      <circle cx="{star.left()}%" cy="{star.top()}%" r={0.5 + F64(i % 4) / 4.0}/>
    }
  </svg>
  <div class="moon" style.top="{44.0 - 26.0 * dusk}%"></div>
  children()
  <svg
    class="land"
    viewBox="0 0 {terrain.width} {terrain.height}"
    preserveAspectRatio="none"
    aria-hidden="true"
  >
    <Paints dusk={dusk}/>
    <g id="range">
      <path d={far_ridge} fill="hsl(236 28% {45.0 - 17.0 * dusk}%)"/>
      <path d={far_ridge} fill="url(#alpenglow)" opacity="0.7"/>
      <path d={near_ridge} fill="hsl(236 30% {40.0 - 17.0 * dusk}%)"/>
      <path d={near_ridge} fill="url(#alpenglow)" opacity="0.45"/>
      for mountain in range.reversed() {
        <Peak mountain={mountain} is_lit={lit.has(mountain.alp)}/>
      }
      for mountain in range.reversed() {
        <path
          d={terrain.knoll(mountain.pasture)}
          fill="hsl(200 38% {19 + 2 * Int(mountain.alp)}%)"
        />
      }
      <rect
        y="300"
        width={terrain.width}
        height="170"
        fill="url(#haze)"
        opacity={1.0 - 0.6 * dusk}
      />
      <path d={far_forest} fill="#27365a"/>
      <path d={near_forest} fill="#182742"/>
    </g>
    <Lake/>
  </svg>
}

view Paints(dusk: F64) {
  // The valley's shadow climbs from the pastures to above the highest summit.
  shadow = 410.0 - 310.0 * dusk

  <defs>
    <linearGradient
      id="alpenglow"
      gradientUnits="userSpaceOnUse"
      x2="0"
      y1={shadow - 220.0}
      y2={shadow}
    >
      <stop offset="0" stop-color="#ffb4a8" stop-opacity="0.8"/>
      <stop offset="0.75" stop-color="#f4728c" stop-opacity="0.6"/>
      <stop offset="1" stop-color="#c85a96" stop-opacity="0"/>
    </linearGradient>
    <linearGradient id="firelight" x2="0" y2="1">
      <stop offset="0" stop-color="#fffbd6"/>
      <stop offset="0.3" stop-color="#ffd24f" stop-opacity="0.95"/>
      <stop offset="0.6" stop-color="#f58f2c" stop-opacity="0.7"/>
      <stop offset="0.95" stop-color="#e2572c" stop-opacity="0"/>
    </linearGradient>
    <linearGradient id="haze" x2="0" y2="1">
      <stop offset="0" stop-color="#8e86c4" stop-opacity="0"/>
      <stop offset="1" stop-color="#8e86c4" stop-opacity="0.5"/>
    </linearGradient>
    <linearGradient id="water" x2="0" y2="1">
      <stop offset="0" stop-color="#46599a" stop-opacity="0.5"/>
      <stop offset="0.7" stop-color="#1c2550" stop-opacity="0.65"/>
      <stop offset="1" stop-color="#10152b"/>
    </linearGradient>
  </defs>
}

view Peak(mountain: Mountain, is_lit: Bool) {
  <g class="peak" class.lit={is_lit} data-alp={mountain.alp.name}>
    <path d={mountain.outline} fill="hsl(234 30% {33 + 2 * Int(mountain.alp)}%)"/>
    <path d={mountain.snow} fill="#aeb9e4"/>
    <path d={mountain.outline} fill="url(#alpenglow)"/>
    <path d={mountain.outline} fill="url(#firelight)" class="blaze"/>
    <path d={mountain.half_shade} class="shade" opacity="0.17"/>
    <path d={mountain.full_shade} class="shade" opacity="0.38"/>
  </g>
}

view Lake() {
  <g transform="translate(0 {terrain.shore})">
    <rect width={terrain.width} height="90" fill="#3c3f7a"/>
    <use href="#range" transform="scale(1 -0.22) translate(0 {-terrain.shore})"/>
    <rect width={terrain.width} height="91" fill="url(#water)"/>
    <path
      class="ripples"
      d="M520 14h150m90 9h210m130-11h120m90 16h190M640 40h130m190 7h240m110 8h90"
    />
  </g>
}
