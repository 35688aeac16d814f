// The player's traveler, who is as pleased as the official is upset.
import ../mood { Mood }

table mouth(officials_mood: Mood) -> Literal {
  :smug               => "M4 20 Q14 24 22 19 Q14 24 4 20Z"
  :uneasy             => "M0 17 Q12 29 24 17 Q12 26 0 17Z"
  :frantic or :beaten => "M-2 15 Q12 19 25 15 Q22 29 12 29 Q2 29 -2 15Z"
  :gloating           => "M3 25 Q13 16 22 24 Q13 16 3 25Z"
}

pub view Visitor(officials_mood: Mood) {
  <path d="M40 92 L-84 -6" stroke-width="9"/>
  <path d="M40 92 L-84 -6" stroke="#b98450" stroke-width="3.5"/>
  <path d="M-72 4 C-112 24 -102 58 -74 58 C-46 58 -40 26 -72 4 l-12 -16 l22 2Z" fill="#d8524a"/>
  <path d="M-84 30 h0 M-66 26 h0 M-74 44 h0 M-89 44 h0 M-60 42 h0" stroke="#fff" stroke-width="6"/>
  <path d="M-54 120 C-56 50 -34 32 0 32 C34 32 52 50 52 120Z" fill="#27808c"/>
  <path
    d="M-22 42 L-36 86 L-16 90 L-6 48Z M-30 28 Q0 42 30 28 L32 44 Q0 58 -32 44Z"
    fill="#f3c04e"
  />
  <g fill="#e5ab7e">
    <circle cx="32" cy="84" r="11"/>
    <circle r="37"/>
    <path d="M33 -4 q18 8 2 15"/>
  </g>
  <path d="M-34 -20 Q-48 8 -30 22 Q-20 8 -18 -8 Q4 -8 20 -24Z" fill="#5a3a2a"/>
  <path d="M4 -3 v4 M23 -3 v4" stroke-width="6"/>
  <ellipse cx="-8" cy="13" rx="7" ry="5" fill="#e2483d50" stroke="none"/>
  for shape in Mood.all {
    <path
      d={mouth(shape)}
      fill="#fff"
      stroke-width="2.5"
      class="after-pause"
      opacity={if shape == officials_mood { 1 } else { 0 }}
    />
  }
  <path d="M-18 -40 Q-30 -78 -62 -78 Q-56 -46 -18 -40Z" fill="#fbf2dc"/>
  <path d="M-44 -14 Q-30 -66 4 -56 Q22 -44 54 -26 Q0 -28 -44 -14Z" fill="#27808c"/>
}
