// The living things. Each faces right unless it's turned.

const skins: List<Literal> = ["#f3c9a4", "#c68a5e", "#8a5a3c", "#e6b088"]

// `x` and `y` are between the person's feet.
pub view Person(
  x: F64,
  y: F64 = 56.0,
  coat: Literal = "#f08a2c",
  hat: Literal = "#ffd23f",
  size: F64 = 1.0,
  is_turned: Bool = false,
) {
  <g transform="translate({x} {y}) scale({if is_turned { -size } else { size }} {size})">
    <path d="M-2-11-2.5-1H-1M2-11 2.5-1H4" fill="none" stroke="#34466b" stroke-width="2.6"/>
    <rect x="-4" y="-21" width="8" height="12" rx="2.5" fill={coat}/>
    <path d="M1-18 5-14 9-16" fill="none" stroke-width="3.2"/>
    <path d="M1-18 5-14 9-16" fill="none" stroke={coat} stroke-width="1.8"/>
    <circle cy="-24.5" r="3.8" fill={skins[x.to_int_clamped(0, 9999) % skins.size]}/>
    <path d="M-4.2-25.5a4.2 4.2 0 0 1 8.4 0H6Z" fill={hat}/>
    <path d="M1.8-24v.1"/>
  </g>
}

// A grown salmon has the color of the chosen kind, which Cutaway sets for the whole picture.
pub view Fish(
  x: F64,
  y: F64,
  size: F64 = 1.0,
  is_turned: Bool = false,
  color: Literal = "currentColor",
) {
  <g
    transform="translate({x} {y}) scale({if is_turned { -size } else { size }} {size})"
    stroke-width="0.5"
  >
    <path d="M9 0Q5-4 0-3.5L-2-5.5-3-3-7-1-11-4-10 0-11 4-7 1Q3 7 9 0Z" fill={color}/>
    <path d="M9 0Q7-2.5 4-3 2.5 0 4 3.4 7 2.5 9 0Z" fill="#8fae7a"/>
    <path d="M6-.6h.1" stroke-width="1.2"/>
  </g>
}
