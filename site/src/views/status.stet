// The draft of the public status message.
import icons { Icon }
import ../desk
import ../facts
import ../message
import ./copying

live paragraphs: List<Text> =
  facts.confirmed(desk.reports).map(it => message.paragraphs(it)) else []

pub view StatusDraft() {
  <section id="status" class="panel" aria-label="Draft status message">
    <header>
      <h2>"Draft status message"</h2>
      <button
        class="small"
        disabled={@paragraphs.is_empty()}
        on.click={copying.copy_text(@paragraphs.join("\n\n"), "message")}
      >
        <Icon name={icons.clipboard_copy}/>
        "Copy message"
      </button>
    </header>
    if @paragraphs.is_empty() {
      <p class="muted">"There's nothing to announce, since no report reaches any customer."</p>
    } else {
      <blockquote>
        for i, paragraph in @paragraphs key i { <p>{paragraph}</p> }
      </blockquote>
      <p class="promise">
        <Icon name={icons.shield_check}/>
        "This has confirmed facts only. It leaves out what's unknown, and never says that anything else is fine."
      </p>
    }
  </section>
}
