import widgets/dialog
import widgets/toasts
import widgets/tooltips

import ./keys
import ./views/editor { ReportDialogs }
import ./views/evidence { Evidence }
import ./views/handover { Handover }
import ./views/masthead { Masthead }
import ./views/question { Interview }
import ./views/reports { Reports }
import ./views/status { StatusDraft }
import ./views/verdict { Verdict }
import ./views/warnings { Warnings }

view Page() {
  <div class="page" on.keydown={keys.press(event)}>
    <Masthead/>
    <main>
      <Warnings/>
      <Verdict/>
      <div class="workspace">
        <Interview/>
        <Evidence/>
        <StatusDraft/>
        <Reports/>
        <Handover/>
      </div>
    </main>
    <ReportDialogs/>
    <dialog.ConfirmDialog/>
    <toasts.ToastList/>
    <tooltips.Tooltips/>
  </div>
}
