// The town from a distance, and the sky above it.

const lamplight = "#f8d478"
const house_heights = [44, 62, 38, 70, 50, 36, 58, 104, 48, 66, 40, 56, 74, 42, 60]
const tower_height = 100

// A row of houses that's 600 wide, and stands on y = 0.
pub view Skyline(wall: Literal, roof: Literal) {
  <g stroke="none">
    for at, height in house_heights key at {
      <g transform="translate({at * 40} {-height})">
        <rect width="40.5" height={height} fill={wall}/>
        if height > tower_height {
          <path d="M-4 1 L20 -46 L44 1Z" fill={roof}/>
          <circle cx="20" cy="20" r="11" fill={lamplight}/>
          <path d="M20 13 v7 l5 3" fill="none" stroke={roof} stroke-width="2"/>
        } else {
          <path d="M-4 1 L20 -22 L27 -15 v-7 h6 v13 L44 1Z" fill={roof}/>
          <rect x={8 + at % 2 * 17} y="9" width="7" height="10" rx="2" fill={lamplight}/>
          if height > 50 {
            <rect x={25 - at % 2 * 17} y="30" width="7" height="10" rx="2" fill={lamplight}/>
          }
        }
      </g>
    }
  </g>
}

// The large steps wrap around, which scatters the stars without any need for chance.
pub view Stars(count: Int, width: Int, height: Int) {
  <g fill="#fbf2dc" stroke="none" opacity="0.45">
    for star in 1..=count {
      <circle cx={star * 373 % width} cy={star * star * 29 % height} r={0.8 + F64(star % 3) * 0.4}/>
    }
  </g>
}

pub view Moon(x: Int, y: Int) {
  <path
    transform="translate({x} {y})"
    d="M6 -22 A22 22 0 1 0 21 10 A19 19 0 0 1 6 -22Z"
    fill="#fbe9b4"
    stroke="none"
  />
}
