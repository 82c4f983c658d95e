// A lock as the chart shows it, with its body centered on its point. An open one differs in shape
// and in color.

pub view Padlock(number: Int, is_open: Bool) {
  shackle = if is_open { "M7 -10V-16a7 7 0 0 1 14 0V-14" } else { "M-7 -10V-14a7 7 0 0 1 14 0V-10" }

  <g class="padlock" class.open={is_open}>
    <path class="shackle-edge" d={shackle}/>
    <path class="shackle" d={shackle}/>
    <rect x="-13" y="-11" width="26" height="22" rx="4"/>
    <text y="7.5">"{number}"</text>
  </g>
}
