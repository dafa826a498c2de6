// The bar at the top of every screen.
import icons { Icon }
import widgets/toasts
import ../rules/night { time_text }
import ../tonight

pub view Frame(children: view()) {
  <div class="shell">
    <header>
      <a class="brand" href="/"><Icon name={icons.door_open}/>"Who to Call for a Bed"</a>
      <div class="row clock">
        <Icon name={icons.moon}/>
        <time>{time_text(tonight.now)}</time>
      </div>
    </header>
    children()
    <toasts.ToastList/>
  </div>
}
