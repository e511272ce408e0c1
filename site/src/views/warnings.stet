// A warning for each report that contradicts itself.
import ../contradiction
import ../desk
import ../report { Handle }
import ./editor

// The editor covers the page, so it shows them all too, with its own report's first.
pub view Warnings(editing: Handle? = none) {
  live reports =
    contradiction.reports_to_warn_of(desk.reports).sorted_by(it => editing != it.handle())

  if not @reports.is_empty() {
    <div class="warnings">
      for report in @reports {
        <div class="alert warning">
          <p role="alert">
            <b>"{report.title()} contradicts itself."</b>
            " {contradiction.explain(report)}"
          </p>
          if editing is none {
            <button
              class="small"
              aria-label="Check answers for {report.title()}"
              on.click={editor.open(report.handle())}
            >
              "Check answers"
            </button>
          }
        </div>
      }
    </div>
  }
}
