// The bar at the top of every screen.
import icons { Icon }
import router
import widgets/dialog
import widgets/toasts
import ../rules/night { time_text }
import ../tonight

pub view Frame(children: view()) {
  live screen = router.segments().first() else ""

  <div class="shell">
    <header>
      <a class="brand" href="/"><Icon name={icons.door_open}/>"Who to Call for a Bed"</a>
      <nav>
        <a href="/" aria-current={if @screen == "" { "page" }}>
          <Icon name={icons.phone}/>"The door"
        </a>
        <a href="/tonight" aria-current={if @screen == "tonight" { "page" }}>
          <Icon name={icons.notebook_pen}/>"Tonight"
        </a>
        <a href="/directory" aria-current={if @screen == "directory" { "page" }}>
          <Icon name={icons.book_open}/>"Directory"
        </a>
      </nav>
      <div class="row clock">
        <Icon name={icons.moon}/>
        <time>{time_text(tonight.now)}</time>
        <button
          class="small"
          aria-label="Skip ahead {tonight.skip_minutes} minutes"
          disabled={not tonight.can_skip}
          on.click={tonight.skip_ahead()}
        >
          "+{tonight.skip_minutes} min"
        </button>
      </div>
    </header>
    children()
    <toasts.ToastList/>
    <dialog.ConfirmDialog/>
  </div>
}
