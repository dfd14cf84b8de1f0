// Cast Days and Holds shows what a film pays its actors to wait, and finds a cheaper order of days.
import router
import widgets/dialog
import widgets/toasts
import widgets/tooltips
import ./board { Board }
import ./chart { Chart }
import ./clash_dialog { ClashDialog }
import ./commands
import ./day_drag
import ./details { Details }
import ./double_clicks
import ./editors
import ./film
import ./film_dialogs
import ./film_files
import ./painting
import ./printout { Printout }
import ./proposal
import ./report { Report }
import ./summary { Summary }
import ./toolbar { Toolbar }
import ./top_bar { TopBar }

// Whichever handler runs, the film is only written by the functions whose claims say how it may
// change, or by Undo and Redo. Only starting or opening a film may replace it.
claim never uses Storage.set except [film.write]
claim never uses film.write except [film.save, film.step_back, film.step_forward]
claim never uses film.save except [film.offer, film.keep]
claim never uses film.offer except [film.change, film.replace_with]
claim never uses film.replace_with except [film_files.replace_film, film_dialogs.NewFilmDialog]

task guard_unsaved_work {
  run while film.is_unsaved or proposal.found is not none

  await router.ask_before_leaving("Leave, and lose what hasn't been saved?")
}

view Page() {
  live chart = Chart.of(day_drag.preview else painting.preview else proposal.plan_shown)
  live report = Report.of(film.plan, proposal.shown)

  <div class="page" on.mount={double_clicks.watch()} on.keydown={commands.press(event)}>
    <TopBar/>
    <main class="contents">
      if film.is_unreadable {
        <p id="unreadable" class="alert warning" role="alert">
          <span>
            "The film that was saved here can't be read, so this is {if film.is_example { "the example" } else { "an older copy" }}."
          </span>
          <button class="link" on.click={film_files.save_unreadable()}>"Download it"</button>
        </p>
      }
      if film.is_unsaved {
        <p id="unsaved" class="alert danger" role="alert">
          "This browser can't save the film, so your changes will go when the page is closed."
          <button class="link" on.click={film_files.save()}>"Save it to a file"</button>
        </p>
      }
      <Summary chart={@chart}/>
      <section class="panel" aria-label="Cast chart">
        <Toolbar/>
        <Board chart={@chart}/>
      </section>
      <Details chart={@chart}/>
    </main>
    <Printout report={@report}/>
    if film.clashing is some(plan) { <ClashDialog plan={plan}/> }
    <editors.Editors/>
    <commands.Help/>
    <dialog.ConfirmDialog/>
    <toasts.ToastList/>
    <tooltips.Tooltips/>
  </div>
}
