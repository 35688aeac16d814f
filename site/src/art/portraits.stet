// The officials, from the waist up. Each is centered on its face, and is about 250 high.
import ../mood { Mood }
import ../officials { Official }
import ./face { Face }

const gold = "#f3c04e"
const steel = "#aab4c4"
const linen = "#fbf2dc"

pub view Portrait(official: Official, mood: Mood) {
  match official {
    :gatekeeper => <Gatekeeper mood={mood}/>
    :ferrywoman => <Ferrywoman mood={mood}/>
    :innkeeper => <Innkeeper mood={mood}/>
    :clerk => <Clerk mood={mood}/>
    :judge => <Judge mood={mood}/>
    :mayor => <Mayor mood={mood}/>
  }
}

view Torso(cloth: Literal) {
  <path d="M-92 170 C-96 70 -60 46 0 46 C60 46 96 70 92 170Z" fill={cloth}/>
  <path d="M-62 104 V170 M62 104 V170"/>
}

view Gatekeeper(mood: Mood) {
  <path d="M104 -70 h8 V170 h-8Z" fill="#9a6a3f"/>
  <path
    d="M108 -108 l9 32 l-4 10 q16 0 26 -10 q10 24 0 46 q-10 -10 -26 -10 h-10 v-26 l-4 -10Z"
    fill={steel}
  />
  <Torso cloth="#7c8799"/>
  <path d="M-50 56 Q0 76 50 56 V170 H-50Z" fill="#b73a3f"/>
  <path
    d="M-20 88 h10 v7 h5 v-7 h10 v7 h5 v-7 h10 v42 h-13 v-12 a7 7 0 0 0 -14 0 v12 h-13Z"
    fill={gold}
  />
  <circle cx="105" cy="100" r="15" fill="#f0b48c"/>
  <Face mood={mood} skin="#f0b48c" brows="#8a4423" nose_width={14}/>
  <path
    d="M-5 22 C-24 14 -32 34 -50 20 C-46 42 -16 36 -5 27 C6 36 38 42 42 20 C24 34 14 14 -5 22Z"
    fill="#b95f2c"
  />
  <path d="M0 -84 C-4 -112 36 -114 50 -88 C34 -96 18 -94 0 -84Z" fill="#b73a3f"/>
  <path d="M-46 -42 C-46 -100 46 -100 46 -42Z M0 -85 V-44" fill={steel}/>
  <path d="M-70 -32 Q0 -66 70 -32 Q0 -42 -70 -32Z" fill="#cdd5e0"/>
}

view Ferrywoman(mood: Mood) {
  <Torso cloth="#e9ad2f"/>
  <path d="M-34 52 H34 L22 170 H-22Z" fill={linen}/>
  <path d="M-26 80 H26 M-24 100 H24 M-22 120 H22 M-20 140 H20" stroke="#2f4f7f" stroke-width="8"/>
  for side in [-1, 1] {
    for link in reverse 0..5 {
      <circle cx={side * (50 + link)} cy={20 + link * 15} r={13 - link} fill="#d9dce3"/>
    }
  }
  <Face mood={mood} skin="#c98a5e" brows="#eef0f4" nose_width={10}/>
  <path d="M-18 37 Q-40 56 -60 50" stroke-width="5"/>
  <path d="M-78 32 h20 v14 a10 10 0 0 1 -20 0Z" fill="#7a4a2b"/>
  <path d="M-68 24 q-12 -8 -8 -18 t-12 -16" stroke="#ffffffa0" stroke-width="4"/>
  <path d="M-44 -44 C-44 -96 42 -96 46 -44Z" fill={gold}/>
  <path d="M-68 -36 Q-50 -62 10 -54 Q66 -46 76 4 Q56 -4 44 -32 Q-10 -44 -68 -36Z" fill="#e9ad2f"/>
}

view Innkeeper(mood: Mood) {
  <Torso cloth="#4d8360"/>
  <path d="M-44 56 L-34 90 H34 L44 56 M-40 90 H40 L48 170 H-48Z"/>
  <path d="M-40 90 H40 L48 170 H-48Z M-16 114 h32 v12 a16 12 0 0 1 -32 0Z" fill={linen}/>
  <Face mood={mood} skin="#f5c6a5" brows="#4b3328" nose_width={16}/>
  <path
    d="M-46 -30 C-66 0 -64 44 -34 46 C-44 26 -42 0 -46 -30Z M46 -30 C66 0 64 44 32 46 C42 26 42 0 46 -30Z"
    fill="#6b4832"
  />
  <path d="M-46 -44 C-36 -112 60 -112 88 -48 Q66 -68 48 -62 L46 -44Z" fill={linen}/>
  <path
    d="M-22 -54 Q-16 -76 -2 -88 M10 -56 Q14 -76 28 -88 M42 -64 L54 -77"
    stroke="#5c8fc4"
    stroke-width="8"
  />
  <path d="M-48 -32 Q0 -44 48 -32 Q54 -40 48 -48 Q0 -60 -48 -48 Q-54 -40 -48 -32Z" fill="#5c8fc4"/>
  <circle cx="90" cy="-44" r="10" fill="#5c8fc4"/>
}

view Clerk(mood: Mood) {
  <Torso cloth="#6c4f93"/>
  <path d="M0 60 L-34 48 Q-40 84 -14 80Z M0 60 L34 48 Q40 84 14 80Z" fill={linen}/>
  for y in [72, 102, 126] { <circle cy={y} r="5" fill={gold}/> }
  <path d="M-44 -62 L24 -84 Q44 -112 80 -104 Q62 -76 24 -84" fill={linen}/>
  <circle cy="-76" r="23" fill="#3d2c3a"/>
  <Face mood={mood} skin="#a9714b" brows="#2b2138" nose_width={8}/>
  <path d="M-50 -4 C-66 -84 66 -84 50 -4 Q40 -38 0 -46 Q-40 -38 -50 -4Z" fill="#3d2c3a"/>
  <g stroke={gold}>
    <circle cx="-21" cy="-4" r="15.5"/>
    <circle cx="16" cy="-4" r="15.5"/>
    <path d="M-5 -6 h5"/>
    <path d="M32 -2 Q50 50 56 16" stroke-width="2" stroke-dasharray="1 4"/>
  </g>
}

view Judge(mood: Mood) {
  <Torso cloth="#b73a3f"/>
  <path d="M-4 54 L-24 112 H-3Z M4 54 L24 112 H3Z" fill="#fff"/>
  <Face mood={mood} skin="#e8c3a8" brows="#8b8794" nose_width={11}/>
  <g fill="#eeeae4">
    for side in [-1, 1] {
      for curl in reverse 0..7 {
        <g transform="translate({side * (53 + curl)} {curl * 19 - 26})">
          <ellipse rx="16" ry="13"/>
          <path d="M-5 2 a5 4 0 1 0 5 -3" stroke-width="1.5"/>
        </g>
      }
    }
    <path d="M-58 -32 C-60 -92 60 -92 58 -32 Q0 -48 -58 -32Z"/>
    <path d="M0 -76 V-41 M-22 -72 Q-32 -58 -28 -39 M22 -72 Q32 -58 28 -39" stroke-width="1.5"/>
  </g>
}

view Mayor(mood: Mood) {
  <Torso cloth="#8e2a5b"/>
  <path
    d="M-30 48 Q-74 50 -80 84 Q-50 96 -46 170 H-28Z M30 48 Q74 50 80 84 Q50 96 46 170 H28Z"
    fill="#fff"
  />
  <path d="M-60 70 v5 M-42 104 v5 M-37 136 v5 M60 70 v5 M42 104 v5 M37 136 v5"/>
  <path d="M-44 60 Q0 140 44 60" stroke="#dca22b" stroke-width="10" stroke-dasharray="1 11"/>
  <circle cy="108" r="15" fill={gold}/>
  <circle cy="108" r="6" fill="#3aa6a0"/>
  for side in [-1, 1] {
    for y in [32, 8, -18] { <circle cx={side * 50} cy={y} r="18" fill="#d4632f"/> }
  }
  <Face mood={mood} skin="#f2c9a0" brows="#a8461d" nose_width={9}/>
  <path d="M8 -78 C4 -116 56 -116 68 -92 Q52 -96 50 -84 Q36 -88 32 -72Z" fill="#fff"/>
  <path d="M-86 -34 Q-52 -48 -36 -78 Q0 -96 36 -78 Q52 -48 86 -34 Q0 -44 -86 -34Z" fill="#3b3158"/>
  <path d="M-60 -43 Q-42 -54 -31 -72 Q0 -87 31 -72 Q42 -54 60 -43" stroke={gold}/>
  <circle cy="-59" r="9" fill="#b73a3f" stroke={gold}/>
}
