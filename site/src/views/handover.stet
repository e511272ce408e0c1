// The record: the total, the peak and the timeline.
import icons { Icon }
import ../clock
import ../desk
import ./copying

pub view Handover() {
  <section id="record" class="panel" aria-label="Record">
    <header>
      <h2>"Record"</h2>
      <button
        class="small"
        disabled={desk.so_far.timeline.is_empty()}
        on.click={copying.copy_text(desk.so_far.plain_text(clock.now), "record")}
      >
        <Icon name={icons.clipboard_copy}/>
        "Copy record"
      </button>
    </header>
    <div class="contents">
      <dl>
        <dt>"Customers affected in total"</dt>
        <dd class="total"><strong>{desk.so_far.total.text()}</strong></dd>
        <dt>"Peak"</dt>
        <dd class="peak">
          <span class="severity-tag" data-severity={desk.so_far.peak.name}>
            {desk.so_far.peak.label}
          </span>
          " {desk.about_peak}"
        </dd>
      </dl>
      if desk.so_far.timeline.is_empty() {
        <p class="muted">"The timeline is empty, since no report stands."</p>
      } else {
        <ol aria-label="Timeline">
          for i, entry in desk.so_far.timeline key i {
            <li>
              <span class="when">{clock.show(entry.at, clock.now)}</span>
              " "
              <span><b>{entry.team}</b> ": {entry.what.text()}"</span>
            </li>
          }
        </ol>
      }
    </div>
  </section>
}
