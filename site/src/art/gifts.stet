// A picture of each gift, on a medallion that's gold for a prize.
import ../sounds { Gift }

const white = "#fffdf6"
const brown = "#a86f3f"
const red = "#c9504c"
const pink = "#f2a9a4"
const green = "#6da35c"
const gray = "#a9aebd"
const black = "#433a58"
const brass = "#e39f27"

pub view GiftIcon(gift: Gift) {
  <svg class="gift drawing" viewBox="-32 -32 64 64" aria-hidden="true">
    <Medallion gift={gift}/>
  </svg>
}

// This is centered on 0, 0, and is 64 across.
pub view Medallion(gift: Gift) {
  <g stroke-width="2" data-gift={gift.name}>
    <circle r="30.5" fill={if gift.is_prize { "#fadd8c" } else { "#d5cdea" }}/>
    <g transform="translate(-24 -24)">
      for at, (color, outline) in layers(gift) key at { <path d={outline} fill={color}/> }
    </g>
  </g>
}

// Each picture is 48 square, and its layers go from back to front.
table layers(gift: Gift) -> List<(Literal, Literal)> {
  :key   => [(brass, "M19 24 L36 41 L40 37 L45 32 L41 28 L37 31 L24 19 A10 10 0 1 0 19 24Z"), (white, "M11 15 a4 4 0 1 0 0 -1Z")]
  :goat  => [(brown, "M17 16 Q17 6 9 4 Q21 1 23 14Z M31 16 Q31 6 39 4 Q27 1 25 14Z"), (white, "M16 17 Q6 16 3 25 Q12 26 16 22Z M32 17 Q42 16 45 25 Q36 26 32 22Z M20 37 L24 48 L28 37Z"), (white, "M14 20 Q14 12 24 12 T34 20 L30 35 Q24 42 18 35Z"), ("none", "M18 22 h3 M27 22 h3 M22 31 l2 2 l2 -2")]
  :ride  => [(white, "M25 30 V2 Q41 12 42 27 H25 M21 8 L9 27 H21Z"), (brown, "M4 31 H44 Q41 42 32 42 H16 Q7 42 4 31Z")]
  :oar   => [(brown, "M39 5 L43 9 L25 27 Q25 35 13 44 L4 35 Q13 23 21 23Z"), (red, "M8 30 L18 40 L13 44 L4 35Z")]
  :eel   => [(green, "M44 12 C40 2 24 4 23 18 C22 28 26 34 20 34 C12 34 20 14 3 20 C12 22 4 43 21 43 C38 43 28 20 35 18 Q42 18 44 12Z"), ("none", "M35 10 v1 M43 14 h-5")]
  :bed   => [(white, "M9 19 h8 q4 0 4 4 v4 H9Z"), (red, "M19 21 H36 Q41 21 41 27 V33 H9 V27 H19Z"), (brown, "M4 11 h5 V32 H39 V22 h5 V40 h-5 V36 H9 V40 H4Z")]
  :swede => [(green, "M23 18 Q10 14 12 4 Q20 6 22 13 Q20 3 26 0 Q30 6 26 13 Q30 6 37 6 Q36 15 25 18Z"), ("#f1d9a0", "M24 17 C42 17 42 38 27 41 L24 47 L21 41 C6 38 6 17 24 17Z"), ("#a45a9c", "M10 28 Q11 17 24 17 T38 28 Q24 33 10 28Z")]
  :now   => [(red, "M6 15 A9 9 0 0 1 18 6Z M42 15 A9 9 0 0 0 30 6Z M14 38 L10 44 M34 38 L38 44"), (white, "M8 26 a16 16 0 1 0 0 -1Z"), ("none", "M24 15 V26 L31 30")]
  :crow  => [(brass, "M13 11 L2 16 L13 18Z"), (black, "M12 14 C12 3 27 4 27 15 Q36 20 46 35 L34 33 C18 40 10 28 12 14Z"), (white, "M15 13 a3.5 3.5 0 1 0 0 -0.5Z"), ("none", "M18 13 h0 M22 35 v8 h-4 M29 35 v8 h-3")]
  :loose => [(gray, "M24 22 V13 a9 9 0 0 0 -18 0 v3 h5 v-3 a4 4 0 0 1 8 0 V22Z"), (brass, "M15 22 H41 V42 H15Z"), (black, "M27 37 v-5 a2.5 2.5 0 1 1 2 0 v5Z")]
  :shoes => [(black, "M12 8 Q18 13 25 6 Q30 15 41 16 Q46 18 44 22 H12Z M4 26 Q10 31 17 24 Q22 33 35 34 Q40 36 38 40 H18 L12 38 V40 H4Z"), (brass, "M25 10 l6 4 l-3 5 l-6 -4Z M17 28 l6 4 l-3 5 l-6 -4Z")]
  :snail => [(green, "M2 39 L30 32 Q34 30 34 22 a5 5 0 0 1 10 0 Q44 39 34 39Z M37 17 L34 9 M41 17 L44 9"), (brass, "M6 24 a13 13 0 1 0 0 -1Z"), ("none", "M19 24 a2 2 0 0 1 4 0 a5.5 5.5 0 0 1 -11 0 a8 8 0 0 1 13 -6 M40 22 h0")]
  :prose => [(white, "M12 6 H38 V36 q0 6 -5 6 H10 q2 -2 2 -6Z M38 6 q6 0 5 7 h-5"), ("none", "M17 13 H33 M17 19 H33 M17 25 H33 M17 31 H23"), (red, "M27 38 a6 6 0 1 0 0 -1Z")]
  :cows  => [(brass, "M15 14 Q7 11 9 4 Q13 9 19 9Z M33 14 Q41 11 39 4 Q35 9 29 9Z"), (black, "M13 16 Q5 13 2 20 Q8 25 13 22Z M35 16 Q43 13 46 20 Q40 25 35 22Z"), (white, "M12 32 V19 Q12 9 24 9 T36 19 V32Z"), (black, "M24 9 Q36 9 36 19 Q26 19 24 9Z"), (pink, "M18 28 H30 a7.5 7.5 0 0 1 0 15 H18 a7.5 7.5 0 0 1 0 -15Z"), ("none", "M18 21 v2 M30 22 v1 M19 34 v3 M29 34 v3")]
  :dose  => [(brown, "M20 3 h8 v8 h-8Z"), (white, "M19 9 H29 V18 A13 13 0 1 1 19 18Z"), (green, "M11 29 Q18 25 24 29 T37 29 A13 13 0 1 1 11 29Z"), ("none", "M20 35 h0 M28 37 h0 M25 22 h0")]
  :mouse => [("none", "M38 34 Q48 32 43 22 T42 10"), (gray, "M3 33 Q12 20 20 21 C34 10 46 30 37 38 H13Z"), (pink, "M14 19 a7 7 0 1 0 0 -1Z"), ("none", "M12 29 v1 M7 34 l-3 5 M16 38 v3 M32 38 v3")]
}
