// The people of the valley, and the meadow that the player stands in.

// A figure with an alphorn. Its feet are at the origin, and its jacket takes the current color.
pub view Blower() {
  <g stroke-linecap="round" stroke-linejoin="round">
    <path d="M-4-42-8-2h6M5-42 9-2h7" fill="none" stroke="#0d1224" stroke-width="8"/>
    <path d="M-9-75Q0-81 9-75l2 36h-23z" fill="currentColor"/>
    <circle cx="2" cy="-86" r="8" fill="#eab98f"/>
    <path d="M-12-88 15-94 8-95 5-103-6-101-7-92z" fill="#0d1224"/>
    <path d="M-5-98q-7-4-8-12" fill="none" stroke="#f6ead2" stroke-width="2"/>
    <path d="M10-85 146-16Q162-9 166-34L190-21Q174 9 142-4L9-82z" fill="#e3ac62"/>
    <path d="m50-64-2 4m44 17-3 6m44 15-4 8" stroke="#7c4520" stroke-width="3"/>
    <ellipse
      rx="14"
      ry="5"
      transform="translate(178 -28) rotate(29)"
      fill="#4a2612"
      stroke="#f6cd8c"
      stroke-width="2"
    />
    <path d="M0-71 12-59 30-72" fill="none" stroke="#f6ead2" stroke-width="6"/>
  </g>
}

pub view Meadow() {
  <path d="M0 140Q90 150 190 166T330 186Q390 196 440 220H0z" fill="#21483f"/>
  <path d="M0 192Q170 186 290 202T440 220H0z" fill="#10152b"/>
  <g transform="translate(14 150) scale(1.25)"><Fir/></g>
  <g transform="translate(52 152) scale(0.8)"><Fir/></g>
  <g transform="translate(62 182)"><Cow/></g>
}

view Fir() {
  <path d="M0-104 13-74H7L21-46H11L28-14H3V2H-3V-14H-28L-11-46H-21L-7-74H-13z" fill="#10252b"/>
}

view Cow() {
  <g stroke-linecap="round">
    <path d="M-19-16V0m7-16V0m22-16V0m7-16V0" stroke="#6d4630" stroke-width="4.5"/>
    <path d="M-23-33q-7 5-5 20" fill="none" stroke="#6d4630" stroke-width="2"/>
    <rect x="-24" y="-37" width="47" height="25" rx="9" fill="#96603e"/>
    <path d="M-11-37H5q2 13-7 14t-9-14" fill="#e9dcc6"/>
    <path d="M20-21h6l1 8h-8z" fill="#e8b84c"/>
    <path d="M18-38q9-8 14-1l6 11q-1 6-8 4l-11-3z" fill="#e9dcc6"/>
    <path d="m22-41-3-5m9 4 2-5" stroke="#e9dcc6" stroke-width="2"/>
    <circle cx="29" cy="-35" r="1.3" fill="#10152b"/>
  </g>
}
