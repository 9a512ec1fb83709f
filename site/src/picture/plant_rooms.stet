// The rooms that hold tanks, pumps and instruments. Each is 100 units wide, and its floor is 56
// down.
import ./figures { Fish, Person }
import ./props { Chamber, DangerSign, Dial, Lights, Wheel, red, steel, water, yellow }

pub view Filter() {
  <Chamber wall="#dff0fa"/>
  for x in [10, 38] {
    <rect x={x} y="15" width="24" height="41" rx="7" fill={steel}/>
    <rect x={x + 4} y="21" width="16" height="29" fill={water}/>
    <rect x={x + 4} y="31" width="16" height="7" fill="#f0d894"/>
    <rect x={x + 4} y="38" width="16" height="6" fill="#5b5651"/>
  }
  <Dial x={72} y={22}/>
  <Person x={78.0} coat="#4c86c6" is_turned/>
}

pub view SewageWorks() {
  <Chamber wall="#e3e6c8"/>
  <path d="M8 24h3V52H65V24h3V56H8Z" fill={steel}/>
  <rect x="11" y="30" width="27" height="22" fill="#8c7a47"/>
  <rect x="38" y="30" width="27" height="22" fill="#8fc7c0"/>
  <Wheel x={24} y={32} size={1.2} color="#7f8f4f"/>
  <path class="bobbing" d="M44 45h.1M52 38h.1M57 46h.1M46 35h.1" stroke="white" stroke-width="3"/>
  <Person x={82.0} is_turned/>
}

pub view DripGallery() {
  <Chamber wall="#aebfc2"/>
  <path d="M14 14l4 7-3 6 5 8M84 13l-4 9 4 5M44 13l2 7" fill="none" stroke="#6f8387"/>
  <path class="flecks" d="M20 36V51M46 21V46M84 28V51" stroke="#d9f3ff" stroke-width="1.5"/>
  <rect x="4" y="52" width="92" height="4" fill={water} stroke="none"/>
  <path d="M41 46H51L50 56H42Z" fill={red}/>
  <path d="M56 40 26 20 22 34Z" fill="#fff3b0" opacity="0.7" stroke="none"/>
  <Person x={65.0} coat={yellow} is_turned/>
}

pub view PumpRoom() {
  <Chamber wall="#d9e8e0"/>
  for x in [22, 54] {
    <path d="M{x - 12} 56l4-12h16l4 12Z" fill={steel}/>
    <rect x={x - 5} y="20" width="10" height="12" rx="2" fill="#3f8f86"/>
    <circle cx={x} cy="39" r="12" fill="#4fa89f"/>
    <Wheel x={x} y={39} color={water}/>
    <Dial x={x} y={19}/>
  }
  <Person x={81.0} is_turned/>
}

pub view SwitchRoom(is_off: Bool) {
  <Chamber wall="#fff0b8"/>
  for x in [7, 28, 49] {
    <rect x={x} y="16" width="20" height="40" fill="#8a98a6"/>
    <Dial x={x + 10} y={23}/>
    <Lights x={x + 6} y={31}/>
    <rect x={x + 7} y="37" width="6" height="13" fill="#4a4f57"/>
    <path d="M{x + 10} 45l5 {if is_off { 5 } else { -5 }}" stroke={red} stroke-width="2.5"/>
  }
  <DangerSign x={86} y={19}/>
  <Person x={79.0} is_turned/>
}

pub view PlumbRoom() {
  <Chamber wall="#e9e3f3"/>
  <path d="M30 14h8m-4 0V36"/>
  <path d="M30 36h8v4l-4 7-4-7Z" fill="#e0a63a"/>
  <path d="M18 49H50V56H18ZM24 49v2m5-2v2m5-2v4m5-4v2m5-2v2" fill="#fffaf0"/>
  <Person x={61.0} coat="#8a63b8" hat="white" is_turned/>
  <rect x="72" y="17" width="22" height="18" fill="white"/>
  <path d="M75 27q4-5 8-1t8-2" fill="none" stroke={red}/>
}

pub view CountingWindow() {
  <Chamber wall="#b9cddb"/>
  <rect y="15" width="100" height="26" fill="#8fdcf0" stroke-width="1.5"/>
  <g class="bobbing">
    <Fish x={18.0} y={25.0} size={1.2} is_turned/>
    <Fish x={56.0} y={31.0} size={1.2} is_turned/>
    <Fish x={80.0} y={22.0} is_turned/>
  </g>
  <Person x={35.0} coat="#4fa89f" hat="#2c2622"/>
  <Person x={80.0} size={0.7} coat={yellow} hat="#a8552f" is_turned/>
}

pub view Hatchery() {
  <Chamber wall="#fdeae4"/>
  <rect x="7" y="48" width="52" height="8" fill={steel}/>
  <rect x="7" y="22" width="52" height="26" fill="#8fdcf0"/>
  <g class="bobbing">
    for i in 0..6 {
      <Fish x={15.0 + F64(i) * 6.5} y={28.0 + F64(i * 2 % 3) * 7.0} size={0.5} color="#e4ebf0"/>
    }
  </g>
  <Person x={69.0} coat="#4fa89f" hat="#6b4a2b" is_turned/>
  for y in [28, 38, 48] {
    <path d="M81 {y - 1}h13" stroke="#f07b3c" stroke-width="3" stroke-dasharray="0 3"/>
    <rect x="78" y={y} width="18" height="3" fill="white"/>
  }
}
