// The rooms where people work and rest. Each is 100 units wide, and its floor is 56 down.
import ./figures { Fish, Person }
import ./props { Chamber, Dial, Lights, Wheel, red, steel, water, wood, yellow }

pub view ControlRoom() {
  <Chamber wall="#d6e6f5"/>
  <rect x="10" y="14" width="52" height="21" rx="1.5" fill="#22384a"/>
  <path
    class="display"
    d="M14 27l6-7 5 9 6-11 5 7h5"
    fill="none"
    stroke="#6ee07a"
    stroke-width="1.2"
  />
  <path
    class="display"
    d="M47 31V24m5 7V19m5 12V26"
    stroke={yellow}
    stroke-width="3"
    stroke-linecap="butt"
  />
  <path d="M10 56V44l4-5H58l4 5V56Z" fill="#7f9db5"/>
  <Lights x={18} y={43}/>
  <Lights x={46} y={43}/>
  <Dial x={72} y={19}/>
  <Dial x={82} y={19}/>
  <Dial x={92} y={19}/>
  <Person x={35.0} coat="white" hat="#6b4a2b"/>
  <Person x={73.0} coat="#4c86c6" hat="#2c2622" is_turned/>
}

pub view Workshop() {
  <Chamber wall="#f6dfc0"/>
  <rect x="8" y="16" width="34" height="18" fill="#d9b382"/>
  <path
    d="M15 31V21m-3 0h6M25 31V23m-2-3v3h4v-3M35 20V31"
    fill="none"
    stroke="#56626e"
    stroke-width="1.8"
  />
  <Table x={8}/>
  <rect x="29" y="37" width="9" height="5" fill="#4c86c6"/>
  <Person x={50.0}/>
  <path d="M66 56 76 37 86 56Z" fill={steel}/>
  <Wheel x={76} y={35} size={1.6} color={yellow}/>
}

pub view Canteen() {
  <Chamber wall="#ffe0d2"/>
  <rect x="6" y="40" width="20" height="16" fill="#e8edf2"/>
  <rect x="10" y="45" width="12" height="8" fill="#f08a2c"/>
  <rect x="10" y="32" width="13" height="8" rx="1" fill={red}/>
  <path
    class="bobbing"
    d="M12 28q-3-3 0-6t0-6M17 28q-3-3 0-6t0-6"
    fill="none"
    stroke="white"
    stroke-width="1.5"
  />
  <Person x={34.0} coat="white" hat="white" is_turned/>
  <path d="M31 28V23a3 3 0 1 1 3-3 3 3 0 1 1 3 3v5Z" fill="white"/>
  <Table x={46}/>
  <path d="M51 42a6 5 0 0 1 12 0Z" fill={yellow}/>
  <path d="M70 42V37h4v5Z" fill="white"/>
  <Person x={87.0} is_turned/>
}

pub view Washroom() {
  <Chamber wall="#d5f1ee"/>
  <path d="M3 32H99M3 40H99M3 48H99" stroke="#b0dcd8"/>
  <path d="M10 30h7V45H31q0 6-8 7v4H14V45H10Z" fill="white"/>
  <Person x={23.0} y={55.0} hat="#6b4a2b"/>
  <path d="M26 31l7 2 7-2V43l-7 2-7-2ZM33 33V45M28 35l3 1m-3 2 3 1m4-3 3-1" fill="#fffaf0"/>
  <rect x="46" y="20" width="3" height="36" fill="#4fa89f"/>
  <ellipse cx="68" cy="26" rx="7" ry="9" fill="#f2fbff"/>
  <path d="M59 41H77q0 6-7 6v9H66V47q-7 0-7-6ZM68 41V38h3" fill="white"/>
  <rect x="84" y="30" width="8" height="14" fill="#f4a6b4"/>
}

pub view BunkRoom() {
  <Chamber wall="#c9c8e8"/>
  for y in [30, 49] {
    <rect x="14" y={y} width="44" height="3" fill={wood}/>
    <rect x="16" y={y - 3} width="10" height="3" rx="1.5" fill="white"/>
    <circle cx="23" cy={y - 6} r="3.8" fill={if y == 30 { "#c68a5e" } else { "#f3c9a4" }}/>
    <path d="M27 {y}v-7q14-3 24 2l4-3v8Z" fill={if y == 30 { red } else { "#4fa89f" }}/>
  }
  <path d="M12 18h3V56H12ZM57 18h3V56H57Z" fill={wood}/>
  <path class="bobbing" d="M62 22h3l-3 4h3M67 15h4l-4 5h4" fill="none"/>
  <path d="M76 26h18V56H76ZM85 26V56M82 41v2m6-2v2" fill={steel}/>
}

pub view Museum() {
  <Chamber wall="#f3e0f0"/>
  <rect x="8" y="14" width="28" height="15" fill="#e2f6fe" stroke="#b98a2f" stroke-width="2"/>
  <Fish x={23.0} y={22.0}/>
  <rect x="44" y="43" width="30" height="13" fill={wood}/>
  <path d="M46 43V30H55V39H72V43Z" fill={water}/>
  <path d="M54 43V27h4L68 43Z" fill="#d9d2c2"/>
  <Person x={16.0} size={0.7} coat={red} hat="#6b4a2b"/>
  <Person x={30.0} size={0.75} coat="#4fa89f" hat="#2c2622"/>
  <Person x={87.0} coat="#8a63b8" hat="#c9c2b6" is_turned/>
}

pub view Laboratory() {
  <Chamber wall="#e6f4dc"/>
  <Table x={10}/>
  <path d="M15 42 19 34V29h3v5l4 8Z" fill="#8fd68a"/>
  <path d="M33 29h3v5a4.2 4.2 0 1 1-3 0Z" fill="#c79be0"/>
  <Person x={52.0} coat="white" hat="#a8552f"/>
  <Table x={60}/>
  <path d="M68 41h11q3-7-5-9M69 28l5 9" fill="none" stroke-width="2.4"/>
  <path d="M12 22H44" stroke={wood} stroke-width="2"/>
  <path d="M16 20V15m6 5V15m6 5V15m6 5V15m6 5V15" stroke={water} stroke-width="2.5"/>
}

pub view Storeroom() {
  <Chamber wall="#eadfc6"/>
  for i, (x, y) in [(8, 42), (23, 42), (15, 28), (58, 34)] key i {
    <path d="M{x} {y}h14v14h-14Zl14 14m0-14-14 14" fill={wood}/>
  }
  <Person x={51.0} coat="#4fa89f"/>
  <rect x="78" y="37" width="15" height="19" rx="2" fill="#4c86c6"/>
  <path d="M78 43h15m-15 7h15M56 23H94"/>
  <path d="M60 23a4 5 0 0 1 8 0Zm11 0a4 5 0 0 1 8 0Zm11 0a4 5 0 0 1 8 0Z" fill={yellow}/>
}

view Table(x: Int) {
  <path d="M{x} 42h34v3h-3V56h-2V45h-24V56h-2V45h-3Z" fill={wood}/>
}
