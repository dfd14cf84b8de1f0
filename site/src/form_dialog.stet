import widgets/dialog

// A dialog that's typed in. Escape closes it, but a stray click outside doesn't.
pub view FormDialog(label: Str, on.close, children: view()) {
  <dialog.AlertDialog role="dialog" aria-label={label} on.close={on.close()}>
    children()
  </dialog.AlertDialog>
}
