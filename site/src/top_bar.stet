// The film's title, and the commands that apply to the whole film.
import icons { Icon }
import ./film

pub view TopBar() {
  <header>
    <span class="logo"><Icon name={icons.clapperboard}/></span>
    <hgroup>
      <p class="eyebrow">"Cast Days and Holds"</p>
      <h1>{film.plan.title}</h1>
    </hgroup>
  </header>
}
