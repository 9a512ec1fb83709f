// The machines inside the dam. Each is drawn from its top left corner, at 20 units to a cell.
import ./figures { Fish, Person }
import ./props { Chamber, DangerSign, Dial, Lights, Wheel, drained, red, steel, water, yellow }

pub view Intake(is_shut: Bool) {
  top = if is_shut { 55 } else { 32 }

  <Chamber wall="#dcecf2" width={60} height={100}/>
  <path d="M0 48Q25 57 60 57V83Q25 83 0 92Z" fill="#3f9bd3"/>
  if is_shut {
    <rect x="37" y="56.5" width="23" height="27" fill={drained}/>
  } else {
    <path class="flecks" d="M0 70H60M0 80H60" stroke="#c8ecfb" stroke-width="2"/>
  }
  <path d="M5 50V90M9 51V89M13 52V88" stroke-width="1.3"/>
  <path d="M30 26V84M44 26V84M37 16V{top + 2}" fill="none"/>
  <rect class="gate" x="31" y={top} width="12" height="30" fill={red}/>
  <path d="M31 {top + 7}h12m-12 8h12m-12 8h12"/>
  <Wheel x={37} y={16} color={yellow}/>
  <Dial x={14} y={24}/>
}

pub view Turbine(is_dry: Bool) {
  <Chamber wall="#c3d3da"/>
  <path
    d="M0 17H22Q30 9 50 9T84 12a18 18 0 0 1 0 35Q62 48 59 60H41Q38 45 22 43H0Z"
    fill={if is_dry { drained } else { "#3f9bd3" }}
    stroke-width="1.5"
  />
  if not is_dry {
    <path
      class="flecks"
      d="M0 30H22M76 19q20 10 0 21"
      fill="none"
      stroke="#c8ecfb"
      stroke-width="2.5"
    />
  }
  <rect x="45" width="10" height="20" fill={steel}/>
  <rect x="26" y="21" width="48" height="19" fill="#f3c969"/>
  <path class="whirling" d="M26 30.5H74" stroke="#a8741f" stroke-width="19"/>
  <path d="M24 21Q50 9 76 21ZM24 40H76Q60 43 50 51 40 43 24 40Z" fill="#e0a63a"/>
}

pub view TurbineHall() {
  <Chamber wall="#ffeebf" width={180} height={100}/>
  <path
    d="M16 96V42a12 12 0 0 1 24 0V96M140 96V42a12 12 0 0 1 24 0V96"
    fill="#f7dfa0"
    stroke="#dcc07a"
  />
  <rect y="15" width="180" height="5" fill={yellow}/>
  <g class="rolling">
    <rect x="24" y="13" width="18" height="10" rx="2" fill={red}/>
    <path d="M33 23V42a3.5 3.5 0 1 1-3.5 3.5" fill="none" stroke-width="1.3"/>
  </g>
  <path d="M78 42V32h24V42M58 54 68 42h44l10 12Z" fill="#e2715c"/>
  <rect x="48" y="54" width="84" height="42" rx="3" fill={red}/>
  <rect x="55" y="61" width="70" height="28" rx="2" fill="#4a3b36"/>
  <rect x="85" y="61" width="10" height="39" fill={steel}/>
  <rect x="67" y="66" width="46" height="18" fill="#cfd8e0"/>
  <path class="whirling" d="M67 75H113" stroke="#5d7aa5" stroke-width="17"/>
  <path
    d="M61 64V87M119 64V87"
    stroke="#f0a04b"
    stroke-width="8"
    stroke-dasharray="2 1"
    stroke-linecap="butt"
  />
  <Lights x={86} y={37}/>
  <Person x={32.0} y={96.0}/>
  <rect x="138" y="72" width="12" height="24" fill={steel}/>
  <Dial x={144} y={79}/>
  <Person x={162.0} y={96.0} coat="#4c86c6" hat="white" is_turned/>
}

pub view SpillwayGate(is_shut: Bool) {
  <Chamber wall="#dcecf2" width={80}/>
  if is_shut {
    <path d="M0 27H22L26 48 36 59H0Z" fill={water} stroke="none"/>
  } else {
    <path d="M0 27H22L30 41H80V59H0Z" fill={water} stroke="none"/>
    <path class="flecks" d="M0 50H80" stroke="white" stroke-width="2.5"/>
  }
  <g class="gate" transform={if is_shut { "rotate(-24 66 28)" }}>
    <path d="M26 10 66 28 28 42M22 26 66 28" fill="none" stroke-width="2"/>
    <path d="M25 8Q12 26 26 44l4-2Q19 26 29 10Z" fill={red}/>
  </g>
  <Wheel x={66} y={28} size={0.8} color={yellow}/>
}

pub view FishScreen() {
  <Chamber wall="#fdeae4" width={60}/>
  <rect x="1" y="18" width="58" height="41" fill={water} stroke="none"/>
  <path d="M34 8 54 57h5L39 8Z" fill={steel}/>
  <path d="M36.5 9 56 56" stroke-width="5" stroke-dasharray="0.6 2.5" stroke-linecap="butt"/>
  <g class="bobbing">
    for i, (x, y) in [(12.0, 27.0), (27.0, 32.0), (15.0, 41.0), (34.0, 48.0)] key i {
      <Fish x={x} y={y} size={0.6} color="#e4ebf0"/>
    }
  </g>
}

pub view FuseBox(is_off: Bool) {
  <rect width="60" height="60" rx="3" fill="#7f8c99" stroke-width="1.5"/>
  <rect x="5" y="5" width="50" height="50" rx="2" fill="#dfe5ea"/>
  if not is_off {
    <DangerSign x={17} y={15}/>
    <Lights x={36} y={16}/>
  }
  for i in 0..8 {
    (x, y) = (11 + i % 4 * 10, 26 + i / 4 * 14)
    <rect x={x} y={y} width="7" height="11" rx="1" fill="#4a4f57"/>
    <rect
      x={x + 1}
      y={if is_off { y + 6 } else { y + 1 }}
      width="5"
      height="4"
      fill={if is_off { steel } else if i % 3 == 0 { red } else { yellow }}
      stroke="none"
    />
  }
}

// The car hangs on a rope that's as long as the shaft, and the inner picture trims the spare.
pub view Elevator(height: F64) {
  <rect width="40" height={height} fill="#8d9a83" stroke-width="1.5"/>
  <path d="M3 0V{height}M37 0V{height}" stroke="#5f6b57"/>
  <svg width="40" height={height}>
    <g class="riding" style.--drop="{height - 58.0}px" style.animation-duration="{height / 30.0}s">
      <path d="M20 22v{-height}" stroke-width="1.2"/>
      <rect x="4" y="22" width="32" height="36" rx="2" fill={red}/>
      <rect x="7" y="25" width="26" height="30" fill="#fff6d8"/>
      <Person x={19.0} y={55.0} size={0.9}/>
    </g>
  </svg>
  <Wheel x={20} y={10} color={yellow}/>
}
