// The award letter, to print or to copy into an email.
import browser
import calls
import icons { Icon }
import locale
import widgets/dialog
import widgets/toasts
import ../../share/money { dollars }
import ../../src/letters { Letter }
import ./layout { DeskLayout }

view LetterScreen(id: Int) at "/desk/grants/{id}/letter" in DeskLayout {
  live letter = await Server.letters.letter(id)
  live shown_code = calls.deciding_on(@letter.code)

  action replace_code() {
    skip if running

    detail = "The code on the old letter will stop working. The report stays as it is."
    if await dialog.confirm("Replace this code?", detail, accept: "Replace it") {
      await Server.letters.replace_code(id, @shown_code.seen)
    }
  }

  action copy_code() {
    skip if running

    if await Clipboard.write(@letter.code) {
      toasts.show("The code has been copied.", kind: :success)
    } else {
      toasts.show("The browser wouldn't copy it. Select the code instead.", kind: :error)
    }
  }

  <title>"Letter to {@letter.terms.grantee}"</title>
  <div class="row toolbar">
    <a class="button ghost" href="/desk/grants/{id}">
      <Icon name={icons.arrow_left}/>"The account"
    </a>
    <button class="ghost end" on.click={replace_code()}>"Replace the code"</button>
    <button on.click={copy_code()}><Icon name={icons.clipboard}/>"Copy the code"</button>
    <button class="primary" on.click={Window.print()}><Icon name={icons.printer}/>"Print"</button>
  </div>
  <LetterText id={id} letter={@letter}/>
}

view LetterText(id: Int, letter: Letter) {
  live terms = letter.terms
  var site_address = ""

  task read_address { @site_address = window.origin }

  <article class="letter">
    <p class="muted">"Grant no. {id} · {locale.moment_date(letter.awarded_at, :long)}"</p>
    <h1>"Dear {@terms.grantee},"</h1>
    <p>
      "We're glad to award you " <strong>{dollars(@terms.award)}</strong> " for: "
      <em>{@terms.purpose}</em>
    </p>
    <p>
      "Please tell us how it was spent by " <strong>{locale.date(@terms.report_due, :long)}</strong>
      ". Go to " <strong>{@site_address}</strong> " and enter this code:"
    </p>
    <p class="code">{letter.code}</p>
    <p>
      "Keep your receipts. For each one we'll ask for the supplier, the receipt's number, its full cost and the part that this grant paid. Whatever isn't spent is returned to us when the grant closes."
    </p>
    <p>"Anyone who has the code can read and change your report, so keep this letter safe."</p>
  </article>
}
