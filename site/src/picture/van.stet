// The movers' van, from the side.
pub view Van() {
  <svg class="van" viewBox="0 0 220 112" aria-hidden="true">
    <rect class="ivory" x="66" y="6" width="150" height="82" rx="6"/>
    <path class="cab" d="M 62 28 h -26 q -6 0 -9 5 l -13 23 l -10 5 v 29 h 58 z"/>
    <path class="glass" d="M 54 35 h -18 l -12 21 h 30 z"/>
    <rect class="stripe" x="66" y="68" width="150" height="8"/>
    <rect class="chassis" x="2" y="86" width="216" height="8" rx="3"/>
    <circle class="wheel" cx="38" cy="96" r="11"/>
    <circle class="wheel" cx="176" cy="96" r="11"/>
    <text class="firm" x="141" y="38">"A to Z"</text>
    <text class="trade" x="141" y="58">"WORD REMOVALS"</text>
  </svg>
}
