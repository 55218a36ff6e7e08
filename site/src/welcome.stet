// What a visitor sees first.
import icons { Icon }
import ../../src/report
import ./layout { Field }

pub view Welcome(on.open: Text) {
  action open(code: Text) {
    skip if running

    _ = await Server.report.open(code)
    await on.open(code)
  }

  <div class="welcome">
    <div class="stack">
      <p class="eyebrow">"For grantees"</p>
      <h1>"Tell us how your grant was spent"</h1>
      <p class="lead">
        "There's no account to make and no spreadsheet to send. All you need is your award letter and your receipts."
      </p>
    </div>
    <form class="card" data-never-store="" on.submit={open(form)}>
      <Field
        label="The code on your award letter"
        name="code"
        placeholder="XXXX-XXXX-XXXX-XXXX"
        autocomplete="off"
        autocapitalize="characters"
        spellcheck="false"
        required
      />
      <button class="primary">"Open my report"<Icon name={icons.arrow_right}/></button>
      <small class="muted">"Lost your letter? The foundation can send it again."</small>
    </form>
  </div>
  <ol class="steps">
    <li>
      <h2>"List your receipts"</h2>
      <p>
        "Give each one's full cost, and the part that this grant paid. Each is saved as you add it."
      </p>
    </li>
    <li>
      <h2>"Send the report"</h2>
      <p>"We read it line by line. Your code shows you how far we've got."</p>
    </li>
    <li>
      <h2>"Answer any questions"</h2>
      <p>"If we ask about a line, only that line reopens. The rest stays done."</p>
    </li>
  </ol>
}
