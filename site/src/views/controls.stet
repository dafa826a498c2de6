// Small parts that several cards share.
import icons { Icon }
import ../rules/party { Headcount, most_of_a_kind }

// One step. Its heading takes the focus, so that a screen reader reads each step as it comes.
pub view Card(eyebrow: Str, title: Str, children: view()) {
  <section class="panel step">
    <hgroup>
      <p class="eyebrow">{eyebrow}</p>
      <h1 tabindex="-1" autofocus>{title}</h1>
    </hgroup>
    children()
  </section>
}

// `on.step` is given 1 or -1.
pub view Stepper(
  label: Str,
  icon: icons.Drawing,
  count: Headcount,
  least: Headcount = 0,
  most: Headcount = most_of_a_kind,
  on.step: Int,
) {
  <div class="stepper" role="group" aria-label={label}>
    <Icon name={icon}/>
    <span>{label}</span>
    <button
      type="button"
      aria-label="Fewer {label.lower_ascii()}"
      disabled={count <= least}
      on.click={on.step(-1)}
    >
      <Icon name={icons.minus}/>
    </button>
    <output>"{count}"</output>
    <button
      type="button"
      aria-label="More {label.lower_ascii()}"
      disabled={count >= most}
      on.click={on.step(1)}
    >
      <Icon name={icons.plus}/>
    </button>
  </div>
}
