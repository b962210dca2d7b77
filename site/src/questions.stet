// Asking before something is destroyed for good.
import widgets/dialog

// Another tab may change what was asked about, so the question closes and does nothing once
// `still_applies` turns false.
pub fn ask(title: Str, detail: Str, accept: Str, still_applies: fn() -> Bool, if_sure: fn()) {
  await race(
    () => {
      is_sure = await dialog.confirm(title, detail: detail, accept: accept, is_destructive: true)
      if is_sure { if_sure() }
    },
    () => { await until not still_applies() },
  )
}
