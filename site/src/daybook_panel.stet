// A grant's daybook, with the newest entries first.
import icons { Icon }
import locale
import ../../src/notes { ShownEntry }
import ./layout { WordsField }

const first_shown = 6

pub view DaybookPanel(grant_id: Int, entries: List<ShownEntry>, may_review: Bool) {
  var shows_all = false

  <div class="card stack wide daybook">
    <hgroup>
      <h2>"Daybook"</h2>
      <p><Icon name={icons.lock}/>" The grantee never sees this, or the margin."</p>
    </hgroup>
    if may_review {
      <form
        class="line-form"
        key={grant_id}
        on.submit={
          await Server.notes.add(grant_id, none, form)
          form.reset()
        }
      >
        <WordsField label="A note on this grant" required/>
        <div><button class="small">"Add the note"</button></div>
      </form>
    }
    <ul class="list">
      // A note is always shown, however old, since it may be a warning.
      for i, entry in entries.reversed() if @shows_all or entry.is_note or i < first_shown {
        <li>
          <div>
            <p class.written={entry.is_note}>
              if entry.line is some(number) { "Line {number}: " }
              {entry.text}
            </p>
            <small>"{entry.author}, {locale.date_time(entry.at)}"</small>
          </div>
        </li>
      }
    </ul>
    if entries.size > first_shown and not @shows_all {
      <div>
        <button class="link" on.click={@shows_all = true}>"Show all {entries.size} entries"</button>
      </div>
    }
  </div>
}
