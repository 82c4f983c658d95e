// The frame around every screen. A screen draws it itself, since only the outermost element
// hears keys while nothing has the focus.
import icons { Icon }
import widgets/toasts
import ./addresses
import ./picker { Picker }
import ./rules/plan { Plan }

const first_draft = Plan([(9, 34), (18, 12), (28, 52), (38, 26)], [(15, 43), (30, 4)], 4)

pub view Book(is_building: Bool = false, children: view(), ...div) {
  var is_picking = false

  <div class="book dark" ...>
    <header class="masthead">
      <h1>"Two Over the Wall"</h1>
      <button class="ghost" on.click={@is_picking = true}>
        <Icon name={icons.moon_star}/>"Nights"
      </button>
      if not is_building {
        <a class="button ghost" href={addresses.of_draft(first_draft, :moon)}>
          <Icon name={icons.hammer}/>"Build"
        </a>
      }
    </header>
    <main class="spread">children()</main>
    <toasts.ToastList/>
    if @is_picking { <Picker on.close={@is_picking = false}/> }
  </div>
}

pub view Heading(label: Str, title: Str, children: view()) {
  <title>"{title} · Two Over the Wall"</title>
  <hgroup class="heading">
    <h2><small>"{label} "</small> {title}</h2>
    <p>children()</p>
  </hgroup>
}
