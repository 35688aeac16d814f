// The face that every official is built on. It's centered on 0, 0, and face.css poses it.
import ../mood { Mood }

table mouth(mood: Mood) -> Literal {
  :smug     => "M-20 35 Q2 42 16 30 Q2 42 -20 35Z"
  :uneasy   => "M-19 39 Q-3 32 13 39 Q-3 35 -19 39Z"
  :frantic  => "M-22 33 Q-3 28 16 33 Q20 41 16 45 Q-3 41 -22 45 Q-26 41 -22 33Z"
  :beaten   => "M-17 47 Q-17 29 -3 29 Q11 29 11 47 Q-3 42 -17 47Z"
  :gloating => "M-26 28 Q-3 35 20 28 Q16 48 -3 48 Q-22 48 -26 28Z"
}

pub view Face(mood: Mood, skin: Literal, brows: Literal, nose_width: Int) {
  <g class="face {mood.name}" fill={skin}>
    <circle cx="-49" cy="6" r="10"/>
    <circle cx="49" cy="6" r="10"/>
    <path d="M-46 -16 C-46 -66 46 -66 46 -16 C58 36 34 58 0 58 C-34 58 -58 36 -46 -16Z"/>
    <g class="flush" fill="#e2483d" stroke="none">
      <ellipse cx="-33" cy="19" rx="12" ry="9"/>
      <ellipse cx="30" cy="19" rx="13" ry="9"/>
    </g>
    <Eye x={-21}/>
    <Eye x={16}/>
    <g stroke={brows} stroke-width="6">
      <path class="brow" d="M-33 -22 H-12"/>
      <path class="brow far" d="M7 -22 H28"/>
    </g>
    // Every mouth is drawn, so that one can fade into the next.
    for shape in Mood.all {
      <path
        class="mouth"
        class.worn={shape == mood}
        d={mouth(shape)}
        fill={if shape == :beaten { "#5c1f2b" } else { "#fff" }}
      />
    }
    <ellipse cx="-6" cy="12" rx={nose_width} ry="10"/>
    <ellipse cx="-6" cy="12" rx={nose_width} ry="10" fill="#e2483d38"/>
    <g class="sweat" fill="#bfeaf5" stroke-width="2">
      <path d="M74 -30 q-11 17 0 17 t0 -17Z"/>
      <path d="M-74 -22 q-10 15 0 15 t0 -15Z"/>
      <path d="M86 0 q-9 14 0 14 t0 -14Z"/>
    </g>
  </g>
}

view Eye(x: Int) {
  <g transform="translate({x} -5)" stroke-width="2.5">
    <circle r="11" fill="#fff"/>
    <circle class="pupil" cx="-3.5" cy="2" r="4.5" fill="#2b2138" stroke="none"/>
    <path class="lid" d="M-11 0 A11 11 0 0 1 11 0Z"/>
  </g>
}
