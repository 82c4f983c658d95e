// The frame around every screen. A screen draws it itself, since only the outermost element
// hears keys while nothing has the focus.

pub view Book(children: view(), ...div) {
  <div class="book dark" ...>
    <header class="masthead">
      <h1>"Two Over the Wall"</h1>
    </header>
    <main class="spread">children()</main>
  </div>
}

pub view Heading(label: Str, title: Str, line: Str) {
  <hgroup class="heading">
    <h2><small>"{label} "</small> {title}</h2>
    <p>{line}</p>
  </hgroup>
}
