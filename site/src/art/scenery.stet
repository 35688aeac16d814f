// The place where each official is found. Every backdrop is 600 by 260.
import ../officials { Official }
import ./skyline { Moon, Skyline, Stars }

pub view Backdrop(official: Official) {
  // A fainter line keeps the scenery behind the people.
  <g stroke="#2b213880" stroke-width="2">
    match official {
      :gatekeeper => <Gate/>
      :ferrywoman => <River/>
      :innkeeper => <Inn/>
      :clerk => <Office/>
      :judge => <Court/>
      :mayor => <Balcony/>
    }
  </g>
}

view Wash(color: Literal) {
  <rect width="600" height="260" fill={color} stroke="none"/>
}

view Sign(x: Int, y: Int, words: Str) {
  <g transform="translate({x} {y}) rotate(-3)">
    <path d="M-34 -14 L0 -30 L34 -14"/>
    <rect x="-54" y="-14" width="108" height="28" rx="3" fill="#ead9ae"/>
    <text y="5" text-anchor="middle" font-size="14" font-weight="700" fill="#7a2a2e">{words}</text>
  </g>
}

view Gate() {
  <Wash color="#3f4580"/>
  <Stars count={30} width={600} height={150}/>
  <Moon x={62} y={48}/>
  <path d="M0 190 Q90 140 250 186 V260 H0Z" fill="#39606b" stroke="none"/>
  <path d="M226 262 V22 h30 v20 h24 v-20 h30 v20 h20 V-2 H602 V262Z" fill="#85809c"/>
  for (x, y) in [(236, 104), (270, 196), (244, 226), (296, 60), (336, 14), (552, 20), (566, 214)]
      key (x, y) {
    <rect x={x} y={y} width="32" height="14" rx="3" fill="#746f8d" stroke="none"/>
  }
  <path
    d="M336 270 V124 a110 110 0 0 1 220 0 V270Z"
    fill="#75503a"
    stroke="#a5a0b8"
    stroke-width="14"
  />
  <path d="M374 52 V260 M410 28 V260 M446 22 V260 M482 28 V260 M518 52 V260"/>
  <path d="M346 104 H546 M346 204 H546" stroke-width="8"/>
}

view River() {
  <Wash color="#56609e"/>
  <Stars count={26} width={600} height={90}/>
  <Moon x={556} y={40}/>
  <g transform="translate(190 140) scale(0.7)"><Skyline wall="#3d3e73" roof="#302e5c"/></g>
  <path d="M0 140 V112 Q90 84 200 140Z" fill="#3d3e73" stroke="none"/>
  <rect y="139" width="600" height="121" fill="#4d8fac" stroke="none"/>
  for wave in 1..=16 {
    <path
      transform="translate({wave * 173 % 590} {146 + wave * 6})"
      d="M0 0 q7 6 14 0 q7 6 14 0"
      stroke="#a6d8e0"
    />
  }
  <g transform="translate(250 226)">
    <path d="M-22 -28 l-9 4 l9 2Z" fill="#ee8a35"/>
    <path
      d="M-14 -22 C-28 -18 -24 -36 -13 -34 C0 -32 -8 -16 -6 -10 Q8 -16 24 -18 Q24 6 -6 6 C-26 6 -16 -12 -14 -22Z"
      fill="#fff"
    />
    <path d="M-20 -28 l4 -2" stroke="#2b2138"/>
  </g>
}

view Inn() {
  <Wash color="#d9a866"/>
  <path d="M-2 -2 H602 V16 H-2Z M166 16 h16 V262 h-16Z M-2 200 H602 V262 H-2Z" fill="#84573a"/>
  <Sign x={84} y={58} words="VACANCIES"/>
  <rect x="524" y="30" width="68" height="130" rx="4" fill="#6b4530"/>
  for hook in 0..9 {
    <path
      transform="translate({538 + hook % 3 * 20} {50 + hook / 3 * 40})"
      d="M0 0 a4 4 0 1 1 0.1 0 v18 h5 m-5 -6 h4"
      stroke="#f3c04e"
    />
  }
  <path
    d="M296 110 V66 a32 32 0 0 1 64 0 V110Z M328 34 V110 M296 74 H360"
    fill="#3f4580"
    stroke="#84573a"
    stroke-width="5"
  />
  <path d="M252 214 a15 15 0 0 1 30 0Z M248 218 h38 M267 199 v-4" fill="#f3c04e" stroke="#2b2138"/>
}

view Office() {
  <Wash color="#9db59a"/>
  for drawer in 0..35 {
    <g transform="translate({296 + drawer % 5 * 60} {4 + drawer / 5 * 38})">
      <rect width="60" height="38" fill="#c49a66"/>
      <path d="M20 10 h20 v9 h-20Z M24 27 h12" fill="#f4e9cd" stroke-width="1.5"/>
    </g>
  }
  <Sign x={76} y={46} words="SERVING 16"/>
  for sheet in 0..22 {
    <rect
      x={196 + sheet * 7 % 11}
      y={252 - sheet * 8}
      width="60"
      height="8"
      fill="#f4e9cd"
      stroke-width="1"
    />
  }
}

view Court() {
  <Wash color="#8a5a3e"/>
  for panel in 0..16 {
    <rect
      x={10 + panel % 8 * 74}
      y={12 + panel / 8 * 170}
      width="62"
      height="156"
      rx="3"
      fill="#7b4d35"
      stroke-width="1.5"
    />
  }
  <path
    d="M352 270 V84 Q352 12 446 12 T540 84 V270Z"
    fill="#3f6b55"
    stroke="#d9a83f"
    stroke-width="6"
  />
  <g transform="translate(76 20)" stroke="#e8bb55" stroke-width="3">
    <path d="M0 0 V66 M-14 66 H14 M-38 2 L38 20"/>
    <path d="M-52 30 L-38 2 L-24 30 M24 48 L38 20 L52 48" stroke-width="1.5"/>
    <path d="M-52 30 q14 14 28 0Z M24 48 q14 14 28 0Z" fill="#e8bb55"/>
  </g>
}

view Balcony() {
  <Wash color="#f5c08d"/>
  <circle cx="110" cy="120" r="64" fill="#fde7ae" stroke="none"/>
  <g transform="translate(0 210)"><Skyline wall="#c98b86" roof="#a5626f"/></g>
  <rect y="208" width="600" height="52" fill="#a5626f" stroke="none"/>
  for post in 0..15 {
    <g transform="translate({post * 40} 0)">
      <path d="M14 214 q6 8 -3 24 q-2 12 5 24 h8 q7 -12 5 -24 q-9 -16 -3 -24Z" fill="#efe3cd"/>
      <path
        d="M2 -1 L20 28 L38 -1Z"
        fill={if post % 2 == 0 { "#c9504c" } else { "#3a96a0" }}
        stroke="none"
      />
    </g>
  }
  <rect x="-2" y="202" width="604" height="13" fill="#efe3cd"/>
}
