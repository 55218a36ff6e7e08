// Entering an award.
import editing { Draft }
import widgets/dialog
import ../../share/terms { Terms }
import ../../src/awards
import ./layout { Field, MoneyField }

pub view NewAwardDialog(on.close) {
  var draft = Draft<Terms>.blank()

  <dialog.AlertDialog aria-label="New award" on.close={on.close()}>
    <h2>"New award"</h2>
    <form
      edits={edit @draft}
      key={0}
      on.submit={
        _ = await Server.awards.add(form)
        on.close()
      }
    >
      <TermsFields terms={edit @draft}/>
      <footer>
        <button type="button" on.click={on.close()}>"Cancel"</button>
        <button class="primary">"Enter the award"</button>
      </footer>
    </form>
  </dialog.AlertDialog>
}

view TermsFields(edit terms: Draft<Terms>) {
  <Field label="Grantee" value={edit @terms.grantee} required autofocus/>
  <Field label="What it's for" value={edit @terms.purpose} required/>
  <MoneyField label="Award" value={edit @terms.award}/>
  <Field label="Report due" type="date" value={edit @terms.report_due} required/>
}
