// The knife is a drawing of its own, over the cake's, so that turning it repaints nothing.
import ./player

pub view KnifeView() {
  <svg
    class="knife"
    class.cutting={player.is_playing}
    viewBox="-330 -330 660 660"
    aria-hidden="true"
    style.rotate="{(player.angle * 360.0).round_to(2)}deg"
  >
    // The cutting edge is the line that goes straight up from the middle.
    <path class="wake" d="M0 0 L0 -268 A268 268 0 0 0 -46.5 -263.9 Z"/>
    <path class="wake" d="M0 0 L0 -268 A268 268 0 0 0 -91.7 -251.8 Z"/>
    <g class="tool">
      <path class="shadow" d="M-3 4 V-270 H-26 V-110 Q-26 -30 -3 4 Z"/>
      <path class="blade" d="M0 0 V-272 H-20 V-110 Q-20 -34 0 0 Z"/>
      <path class="bevel" d="M0 0 V-272 H-6 V-60 Q-6 -24 0 0 Z"/>
      <rect class="handle" x="-21" y="-328" width="16" height="52" rx="7"/>
      <rect class="bolster" x="-22" y="-281" width="19" height="10" rx="2.5"/>
      <circle class="rivet" cx="-13" cy="-294" r="2.2"/>
      <circle class="rivet" cx="-13" cy="-315" r="2.2"/>
    </g>
  </svg>
}
