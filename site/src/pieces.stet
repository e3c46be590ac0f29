// Draws the crates and the keeper, each centered on the origin.
import ./crates { Spin }
import ./grid { Direction }

pub view CrateArt(spin: Spin?) {
  <rect class="shadow" x="-35" y="-32" width="76" height="76" rx="9"/>
  if spin is some(wheel) {
    <WheeledCrate spin={wheel}/>
  } else {
    <rect class="timber" x="-38" y="-38" width="76" height="76" rx="7"/>
    <rect class="boards" x="-27" y="-27" width="54" height="54"/>
    <path class="seams" d="M-27-13.5h54M-27 0h54M-27 13.5h54"/>
    <path class="brace" d="M-27 27v-9l45-45h9v9l-45 45z"/>
    <path class="nails" d="M-32-32h.1M32-32h.1M-32 32h.1M32 32h.1"/>
  }
}

// The arrows stand still, so that they can be read. The one on the far side from a shove points the
// way that the crate will go. A counterclockwise wheel is the mirror image of a clockwise one.
view WheeledCrate(spin: Spin) {
  <g class="wheeled {spin.name}">
    <rect class="casing" x="-38" y="-38" width="76" height="76" rx="11"/>
    <g class="mirror">
      <circle class="well" r="34"/>
      for quarter in 0..4 {
        <g transform="rotate({quarter * 90})">
          <path class="arc" d="M-17-18.3A25 25 0 0 1-2-25"/>
          <path class="barb" d="M-3-34L12-24L-3-16z"/>
        </g>
      }
      <g class="rotor">
        <circle r="13"/>
        <path d="M0 0Q-6-5 0-13M0 0Q7.3-2.7 11.3 6.5M0 0Q-1.3 7.7-11.3 6.5"/>
      </g>
    </g>
  </g>
}

pub view KeeperArt(facing: Direction) {
  <ellipse class="shadow" cx="2" cy="35" rx="28" ry="9"/>
  <path class="boots" d="M-15 36h9M6 36h9"/>
  <rect class="vest" x="-22" y="4" width="44" height="29" rx="11"/>
  <path class="reflectors" d="M-10 8v24M10 8v24"/>
  <circle class="skin" cy="-8" r="22"/>
  <g class="glance" style.transform="translate({facing.dx * 6}px, {facing.dy * 2}px)">
    <path class="eyes" d="M-8-5v3M8-5v3"/>
    <path class="smile" d="M-4 5q4 3.5 8 0"/>
  </g>
  <path class="helmet" d="M-24-17a24 23 0 0 1 48 0h2a3 3 0 0 1 0 6h-52a3 3 0 0 1 0-6z"/>
  <rect class="ridge" x="-5" y="-42" width="10" height="22" rx="4"/>
  for side in [-1, 1] {
    // The hands reach out the way that the keeper is facing.
    x = facing.dx * 31 + facing.dy.abs() * side * 26
    y = if facing.dy == 0 { 15 + side * 8 } else { 10 + facing.dy * 16 }
    <circle class="skin hand" r="6.5" style.transform="translate({x}px, {y}px)"/>
  }
}
