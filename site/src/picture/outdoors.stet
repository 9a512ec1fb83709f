// The parts that stand in the open air. Each is drawn from its top left corner.
import ./figures { Person }
import ./props { DangerSign, red, steel }

pub view Entrance() {
  <path d="M60 60 74 52V18L60 26Z" fill="#d8bf94"/>
  <rect x="2" y="26" width="58" height="34" fill="#f7e6c0"/>
  <path d="M31 8 45 0 77 18 63 26Z" fill="#a83f30"/>
  <path d="M0 26 31 8 63 26Z" fill={red}/>
  <circle cx="31" cy="19" r="4" fill="white"/>
  <path d="M31 16.5V19h2" fill="none"/>
  <path d="M22 60V41a8 8 0 0 1 16 0V60Z" fill="#4b5d43"/>
  <path d="M7 35h9v12H7ZM45 35h9v12H45Z" fill="#bfe4f3"/>
  <Person x={49.0} y={60.0} size={0.8} coat="#4c86c6" is_turned/>
}

pub const transformer_outline = "M2 24 16 16H78V52L64 60H2Z"

pub view Transformer() {
  <path d="M64 60 78 52V16L64 24Z" fill="#66808a"/>
  <path d="M2 24 16 16H78L64 24Z" fill="#a9c0c7"/>
  <rect x="2" y="24" width="62" height="36" fill="#87a3ad"/>
  <path
    d="M8 30V55m4 0V30m4 0V55m4 0V30M46 30V55m4 0V30m4 0V55m4 0V30"
    stroke="#4f6770"
    stroke-width="1.5"
  />
  <DangerSign x={33} y={41}/>
}

// These stand on top of the transformer, and reach outside its outline.
pub view Insulators() {
  for x in [22, 40, 58] {
    <path d="M{x} 20V2" stroke-width="2"/>
    <path d="M{x - 4} 7h8m-8 4h8m-8 4h8" stroke="#a8552f" stroke-width="2.5"/>
  }
}

pub view Pylon() {
  <rect width="60" height="180" fill="transparent" stroke="none"/>
  <g class="lattice" fill="none" stroke="#56626e">
    <path
      d="M6 178 22 70 24 18 30 2 36 18 38 70 54 178M0 30H60L36 18H24ZM6 58H54L37 46H23Z"
      stroke-width="2"
    />
    <path
      d="M6 178 49 144 15 116 41 92 22 70 37 46 24 30M54 178 11 144 45 116 19 92 38 70 23 46 36 30M11 144H49M15 116H45M19 92H41"
      stroke-width="1.1"
    />
  </g>
  <rect y="174" width="60" height="6" fill={steel}/>
}

pub view Town(is_dark: Bool) {
  glass: Literal = if is_dark { "#1c2740" } else { "#ffe37a" }

  <path d="M-6 120Q-8 70 20 66H112Q134 90 126 120 60 132-6 120Z" fill="#b3d08e" stroke="none"/>
  <path d="M3 100V6M-5 10H11M-3 18H9" stroke="#6b4a2b" stroke-width="2.5"/>
  <path d="M58 76V34h14V76Z" fill="#f7efe0"/>
  <path d="M56 34 65 12 74 34Z" fill="#5d7aa5"/>
  <circle class="window" cx="65" cy="43" r="3.5" fill={glass}/>
  <House x={22} y={80} wall="#f6d38b" glass={glass}/>
  <House x={84} y={78} wall="#cfe3ef" glass={glass}/>
  <House x={52} y={98} wall="#f3b8a6" glass={glass}/>
  <House x={12} y={116} wall="#fbf5e6" glass={glass}/>
  <House x={88} y={116} wall="#f6d38b" glass={glass}/>
}

view House(x: Int, y: Int, wall: Literal, glass: Literal) {
  <g transform="translate({x} {y})">
    <rect y="-20" width="28" height="20" fill={wall}/>
    <path d="M-3-20 5-31H23L31-20Z" fill={red}/>
    <path class="window" d="M3-15h6v7H3ZM19-15h6v7H19Z" fill={glass}/>
    <path d="M11.5 0V-11h5V0Z" fill="#8a6a3c"/>
  </g>
}
