// The owl, who knows the way.

pub view Owl() {
  <g class="owl">
    <path fill="#a98458" stroke="#241b33" d="M-11 -15L-4 -10H4L11 -15Q19 14 0 15Q-19 14 -11 -15Z"/>
    for x in [-5, 5] {
      <circle cx={x} cy="-3" r="5" fill="#fbf6e8"/>
      <circle cx={x} cy="-3" r="2.2" fill="#241b33"/>
    }
    <path fill="#ffcf5c" d="M-2.5 1H2.5L0 7Z"/>
  </g>
}
