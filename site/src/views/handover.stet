// The record: the total, the peak and the timeline.
import icons { Icon }
import ../clock
import ../desk
import ./copying

pub view Handover() {
  <section id="record" class="panel" aria-label="Record">
    <header>
      <h2>"Record"</h2>
      <button
        class="small"
        disabled={desk.record.timeline.is_empty()}
        on.click={copying.copy_text(desk.record.plain_text(clock.now), "record")}
      >
        <Icon name={icons.clipboard_copy}/>
        "Copy record"
      </button>
    </header>
    <div class="contents">
      <dl>
        <dt>"Customers affected in total"</dt>
        <dd class="total"><strong>{desk.record.total.text()}</strong></dd>
        <dt>"Peak"</dt>
        <dd class="peak">
          <span class="severity-tag" data-severity={desk.record.peak.name}>
            {desk.record.peak.label}
          </span>
          " {desk.about_peak}"
        </dd>
      </dl>
      if desk.record.timeline.is_empty() {
        <p class="muted">"The timeline is empty, since no report stands."</p>
      } else {
        <ol aria-label="Timeline">
          for i, entry in desk.record.timeline key i {
            <li>
              <span class="when">{clock.show(entry.at, clock.now)}</span>
              " "
              <span><b>{entry.team}</b> ": {entry.what.text()}"</span>
            </li>
          }
        </ol>
      }
    </div>
  </section>
}
