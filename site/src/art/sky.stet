// The view out of the roost, and the moon.
import ../rules/hunts { NightIndex, season_length }

// How much of the moon is lit on each night. It waxes until it's full, and then wanes.
const moon_lit: [F64; season_length] = [
  0.1, 0.18, 0.28, 0.55, 0.8, 1.0, 0.85, 0.7, 0.6, 0.5, 0.42, 0.36,
]

const full_moon_night = 5

// A moon of radius 10 at the origin. Clouds cover it on a night that's dark in spite of it.
pub view Moon(night: NightIndex) {
  live lit = moon_lit[night]
  live weather = hunts.forecast[night]
  live terminator = "A {(10.0 - 20.0 * @lit).abs()} 10 0 0 {if @lit > 0.5 { 1 } else { 0 }} 0 -10"

  <circle class="moon-shadow" r="10"/>
  <path
    class="moon"
    d="M 0 -10 A 10 10 0 0 1 0 10 {@terminator}"
    transform={if night > full_moon_night { "scale(-1 1)" } else { "scale(1 1)" }}
  />
  if @weather == :storm or (@weather == :dark and night > full_moon_night) {
    <path
      class="cloud"
      d="M -9 7 a 4.5 4.5 0 0 1 0 -9 a 6.5 6.5 0 0 1 12 -2 a 5 5 0 0 1 5 3 a 4 4 0 0 1 1 8 Z"
    />
  }
  if @weather == :storm {
    <path class="bolt" d="M 1 1 l -4 6 h 3 l -2 6 l 7 -8 h -3 l 2 -4 Z"/>
  }
}

// It fills the box that it's in, and is cropped at the sides if that's narrow.
pub view Sky(night: NightIndex, is_dawn: Bool) {
  live weather = hunts.forecast[night]

  <svg
    class="sky {@weather.name}"
    class.dawn={is_dawn}
    viewBox="0 0 1000 480"
    preserveAspectRatio="xMidYMax slice"
    aria-hidden="true"
  >
    <defs>
      <linearGradient id="sky" x2="0" y2="1">
        <stop class="zenith" offset="0.1"/>
        <stop class="midway" offset="0.62"/>
        <stop class="horizon" offset="0.92"/>
      </linearGradient>
      <radialGradient id="halo">
        <stop stop-color="#fff3d0" stop-opacity="0.5"/>
        <stop offset="1" stop-color="#fff3d0" stop-opacity="0"/>
      </radialGradient>
    </defs>
    <rect width="1000" height="480" fill="url(#sky)"/>
    <g class="stars">
      for star in 1..70 {
        <circle cx={star * star * 37 % 997} cy={star * 151 % 401} r={0.7 + 0.35 * F64(star % 3)}/>
      }
    </g>
    <g class="moonrise">
      <circle
        cx="842"
        cy="372"
        r={50.0 + 80.0 * moon_lit[night]}
        fill="url(#halo)"
        opacity={moon_lit[night]}
      />
      <g transform="translate(842 372) scale(2.7)"><Moon night={night}/></g>
    </g>
    <g class="sunrise">
      <circle cx="500" cy="440" r="190" fill="url(#halo)"/>
      <circle cx="500" cy="440" r="36" fill="#fff0c2"/>
    </g>
    <Pasture/>
    if @weather == :storm { <Rain/> }
    <path
      class="rock"
      d="M 0 0 H 1000 V 480 H 905 Q 950 462 966 420 Q 992 380 988 300 Q 1004 170 982 84 Q 968 22 880 14 H 120 Q 32 22 18 84 Q -4 170 12 300 Q 8 380 34 420 Q 50 462 95 480 H 0 Z"
    />
  </svg>
}

view Pasture() {
  <path
    class="far"
    d="M 0 424 C 80 392 140 420 220 410 S 330 388 410 418 S 560 440 640 416 S 760 424 850 420 S 950 396 1000 404 V 480 H 0 Z"
  />
  <g class="near">
    <path d="M 0 452 Q 160 426 340 450 T 700 452 T 1000 440 V 480 H 0 Z"/>
    <path d="M 150 444 l 3 -34 l -16 -12 h 8 l 11 7 l 12 -9 h 7 l -15 15 l 4 33 Z M 108 400 q 4 -16 24 -14 q 10 -14 30 -8 q 22 -4 28 10 q 16 0 16 12 Z"/>
    <Cow x={290} y={445}/>
    <Cow x={352} y={453}/>
    <Cow x={730} y={450}/>
  </g>
}

view Cow(x: Int, y: Int) {
  <path
    transform="translate({x} {y})"
    d="M -14 0 v -15 q 0 -4 4 -4 h 14 q 3 -3 6 0 l 4 1 l -1 -5 l 4 4 l 5 6 q 0 3 -3 2 l -5 -2 l -4 5 v 8 h -3 v -7 h -16 l -2 7 Z"
  />
}

view Rain() {
  <g class="rain">
    for streak in 0..90 {
      <path d="M {streak * streak * 53 % 1061} {streak * 97 % 600 - 120} l -7 26"/>
    }
  </g>
}
