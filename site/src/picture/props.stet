// Small pieces that many drawings share.

pub const steel: Literal = "#9aa7b4"
pub const wood: Literal = "#c08f55"
pub const water: Literal = "#62b9e3"
pub const drained: Literal = "#f1eee8"
pub const red: Literal = "#d5503c"
pub const yellow: Literal = "#f6c344"

// The empty shell of a room, with a floor four units thick.
pub view Chamber(wall: Literal, width: Int = 100, height: Int = 60) {
  <rect width={width} height={height} fill={wall} stroke="none"/>
  <path d="M0 0H{width}v3H3V{height}H0Z" fill="#3a322b" opacity="0.12" stroke="none"/>
  <rect y={height - 4} width={width} height="4" fill="#a89a85" stroke="none"/>
  <rect width={width} height={height} fill="none" stroke-width="1.5"/>
}

pub view Dial(x: Int, y: Int) {
  <circle cx={x} cy={y} r="3.5" fill="white"/>
  <path d="M{x} {y}l1.5-2" stroke={red}/>
}

pub view Wheel(x: Int, y: Int, size: F64 = 1.0, color: Literal = red) {
  <g transform="translate({x} {y}) scale({size})">
    <g class="turning">
      <circle r="8" fill={color}/>
      <circle r="5.5" fill="#fffaf0"/>
      <path d="M-5.5 0h11M0-5.5v11" stroke-width="1.3"/>
    </g>
  </g>
}

pub view Lights(x: Int, y: Int) {
  <circle class="lamp" cx={x} cy={y} r="1.4" fill="#6ee07a" stroke="none"/>
  <circle class="lamp blinking" cx={x + 4} cy={y} r="1.4" fill="#ff5a48" stroke="none"/>
  <circle class="lamp" cx={x + 8} cy={y} r="1.4" fill={yellow} stroke="none"/>
}

pub view DangerSign(x: Int, y: Int) {
  <path d="M{x} {y - 6}l7 12h-14Z" fill={yellow}/>
  <path d="M{x + 1} {y - 2}l-2.5 3.5h3l-2 3" fill="none"/>
}
