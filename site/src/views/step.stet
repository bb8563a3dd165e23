import icons { Icon }

// One of the numbered panels that the inputs are entered in.
pub view Step(number: Int, title: Str, is_done: Bool, button: view(), children: view()) {
  <section class="panel step" aria-label={title}>
    <header>
      <span class="step-number" class.done={is_done}>"{number}"</span>
      <h2>{title}</h2>
      button()
    </header>
    children()
  </section>
}

pub view Warning(children: view()) {
  <div class="warning-note"><Icon name={icons.triangle_alert}/><div>children()</div></div>
}
