// Entering an award, and correcting one.
import editing { Draft }
import router
import widgets/dialog
import ../../share/terms { Terms }
import ../../src/awards
import ./layout { Field, MoneyField }

pub view NewAwardDialog(on.close) {
  var draft = Draft<Terms>.blank()

  <dialog.AlertDialog aria-label="New award" on.close={on.close()}>
    <h2>"New award"</h2>
    <form
      edits={edit @draft}
      key={0}
      on.submit={
        id = await Server.awards.add(form)
        router.push("/desk/grants/{id}/letter")
      }
    >
      <TermsFields terms={edit @draft}/>
      <footer>
        <button type="button" on.click={on.close()}>"Cancel"</button>
        <button class="primary">"Enter the award"</button>
      </footer>
    </form>
  </dialog.AlertDialog>
}

pub view AmendDialog(id: Int, terms: Terms, on.close) {
  var draft = Draft.of(terms)

  <dialog.AlertDialog aria-label="Amend the award" on.close={on.close()}>
    <h2>"Amend the award"</h2>
    <form
      edits={edit @draft}
      key={id}
      on.submit={
        await Server.awards.amend(id, form)
        on.close()
      }
    >
      <TermsFields terms={edit @draft}/>
      <footer>
        <button type="button" on.click={on.close()}>"Cancel"</button>
        <button class="primary">"Save"</button>
      </footer>
    </form>
  </dialog.AlertDialog>
}

view TermsFields(edit terms: Draft<Terms>) {
  <Field label="Grantee" value={edit @terms.grantee} required autofocus/>
  <Field label="What it's for" value={edit @terms.purpose} required/>
  <MoneyField label="Award" value={edit @terms.award}/>
  <Field label="Report due" type="date" value={edit @terms.report_due} required/>
}
