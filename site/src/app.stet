import icons { Icon }
import widgets/toasts
import ./views/dot_map { DotMap }
import ./views/editor { ReportDialogs }
import ./views/question { Interview }
import ./views/reports { Reports }
import ./views/status { StatusDraft }
import ./views/verdict { Verdict }

view Page() {
  <div class="page">
    <header class="masthead">
      <h1><Icon name={icons.siren}/>"How serious is this incident?"</h1>
    </header>
    <main>
      <Verdict/>
      <div class="workspace">
        <Interview/>
        <section class="panel"><DotMap/></section>
        <StatusDraft/>
        <Reports/>
      </div>
    </main>
    <ReportDialogs/>
    <toasts.ToastList/>
  </div>
}
