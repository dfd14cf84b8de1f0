// Saving the film to a file, and putting another in its place.
import browser
import json
import widgets/dialog
import widgets/toasts
import ./example
import ./film
import ./loops
import ./plan { Plan }
import ./proposal
import ./report { Report }
import ./schedule { Schedule }
import ./spreadsheet
import ./words

pub fn save() {
  Files.download(File([json.encode(film.plan)], "{film.plan.title}.cast-days.json"))
}

pub fn save_unreadable() {
  text = film.unreadable_text() else return toasts.show("It's no longer stored here.", kind: :error)
  Files.download(File([text], "Unreadable film.cast-days.json"))
}

pub fn export_csv() {
  report = Report.of(film.plan, proposal.shown)
  caveat = if report.revision is none { "" } else { " (revised, not kept)" }
  Files.download(File([spreadsheet.to_csv(report.chart)], "{film.plan.title}{caveat}.csv"))
}

pub action open(file: File) {
  skip if running

  text = await Files.read_text(file) else ""

  // A stored film that's been downloaded and repaired is a Schedule.
  found = json.try_decode<Plan>(text) else json.try_decode<Schedule>(text)?.plan
  plan = found else return toasts.show(
    "“{Files.name(file)}” isn't a film that was saved from this page.",
    kind: :error,
  )
  if loops.first_in(plan) is some(slots) {
    return toasts.show(
      "“{Files.name(file)}” can't be opened, since it has a loop: {words.loop_of_links(plan, slots)}",
      kind: :error,
    )
  }

  await replace_film(plan)
}

pub action open_example() {
  skip if running

  await replace_film(example.schedule().plan)
}

// Undo doesn't outlast a reload, so this asks before it replaces someone's own work.
fn replace_film(plan: Plan) {
  if not film.is_example {
    is_wanted = await dialog.confirm(
      "Open “{plan.title}”?",
      detail: "It takes the place of “{film.plan.title}”. To keep that, save it to a file first.",
      accept: "Open it",
    )
    if not is_wanted { return }
  }

  film.replace_with(plan)
}
