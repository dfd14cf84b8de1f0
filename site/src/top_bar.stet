// The film's title, and the commands that apply to the whole film.
import icons { Icon }
import uploads
import widgets/menus { Menu, MenuItem }
import ./commands
import ./editors
import ./film
import ./film_files

pub view TopBar() {
  <header>
    <span class="logo"><Icon name={icons.clapperboard}/></span>
    <hgroup>
      <p class="eyebrow">"Cast Days and Holds"</p>
      <h1>{film.plan.title}</h1>
    </hgroup>
    if film.is_example {
      <p class="example muted">
        "This is an example to play with. "
        <button class="link" on.click={editors.open(:new_film)}>"Start your own film"</button>
      </p>
    }
    <div class="commands">
      <button
        class="ghost icon"
        aria-label="Undo"
        data-tip="Undo"
        disabled={not film.can_undo}
        on.click={film.step_back()}
      >
        <Icon name={icons.undo_2}/>
      </button>
      <button
        class="ghost icon"
        aria-label="Redo"
        data-tip="Redo"
        disabled={not film.can_redo}
        on.click={film.step_forward()}
      >
        <Icon name={icons.redo_2}/>
      </button>
      <button class="ghost icon" aria-label="Help" data-tip="Help" on.click={commands.show_help()}>
        <Icon name={icons.circle_question_mark}/>
      </button>
      <uploads.FileButton
        accept=".json"
        multiple={false}
        on.files={for file in value { film_files.open(file) }}
      >
        "Open"
      </uploads.FileButton>
      <FilmMenu/>
      <button on.click={Window.print()}><Icon name={icons.printer}/>"Print"</button>
    </div>
  </header>
}

view FilmMenu() {
  <Menu>
    view label() { "Film" <Icon name={icons.chevron_down}/> }
    <MenuItem on.click={editors.open(:settings)}>"Title and dates…"</MenuItem>
    <MenuItem on.click={editors.open(:new_film)}>"New film…"</MenuItem>
    <MenuItem on.click={film_files.open_example()}>"Open the example"</MenuItem>
    <hr/>
    <MenuItem on.click={film_files.save()}>"Save to a file"</MenuItem>
    <MenuItem on.click={film_files.export_csv()}>"Export the chart as CSV"</MenuItem>
  </Menu>
}
