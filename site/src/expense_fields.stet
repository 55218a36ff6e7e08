// The fields in which a grantee describes an expense.
import editing { Draft }
import ../../share/expense { Expense }
import ./layout { Field, MoneyField }

pub view ExpenseFields(edit expense: Draft<Expense>, id: HtmlName? = none) {
  // Most receipts are paid by one grant.
  fn suggest_whole_cost() {
    if @expense.claimed.text().is_empty() and @expense.cost.value() is some(cost) {
      @expense.claimed.set(cost)
    }
  }

  <div class="fields">
    <Field label="Supplier" id={id} value={edit @expense.supplier} required/>
    <Field label="Receipt number" value={edit @expense.receipt_number} autocomplete="off" required/>
    <Field label="What it was for (optional)" value={edit @expense.description}/>
    <MoneyField label="Full cost" value={edit @expense.cost} on.change={suggest_whole_cost()}/>
    <MoneyField label="Part this grant paid" value={edit @expense.claimed}/>
  </div>
}
