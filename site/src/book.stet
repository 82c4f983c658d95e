// The frame around every screen. A screen draws it itself, since only the outermost element
// hears keys while nothing has the focus.
import icons { Icon }
import widgets/toasts
import ./addresses
import ./help { Help }
import ./picker { Picker }
import ./rules/plan { Plan }
import ./sound

const first_draft = Plan([(9, 34), (18, 12), (28, 52), (38, 26)], [(15, 43), (30, 4)], 4)

type Dialog = nights | help

pub view Book(is_building: Bool = false, children: view(), ...div) {
  var open: Dialog? = none

  <div class="book dark" ...>
    <Masthead is_building={is_building} on.open={@open = value}/>
    <main class="spread">children()</main>
    <toasts.ToastList/>
    if @open == :nights {
      <Picker on.close={@open = none}/>
    }
    if @open == :help {
      <Help on.close={@open = none}/>
    }
  </div>
}

view Masthead(is_building: Bool, on.open: Dialog) {
  <header class="masthead">
    <h1>"Two Over the Wall"</h1>
    if not is_building {
      <a class="button ghost" aria-label="Build" href={addresses.of_draft(first_draft, :moon)}>
        <Icon name={icons.hammer}/>
        <span class="wide-only">"Build"</span>
      </a>
    }
    <button class="ghost" on.click={on.open(:nights)}>
      <Icon name={icons.moon_star}/>"Nights"
    </button>
    <button
      class="ghost icon"
      aria-label="Sound"
      aria-pressed={sound.is_on}
      on.click={sound.toggle()}
    >
      <Icon name={if sound.is_on { icons.volume_2 } else { icons.volume_x }}/>
    </button>
    <button class="ghost icon" aria-label="How to play" on.click={on.open(:help)}>
      <Icon name={icons.circle_question_mark}/>
    </button>
  </header>
}

pub view Heading(label: Str, title: Str, children: view()) {
  <title>"{title} · Two Over the Wall"</title>
  <hgroup class="heading">
    <h2><small>"{label} "</small> {title}</h2>
    <p>children()</p>
  </hgroup>
}
