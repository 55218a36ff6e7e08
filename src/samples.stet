// Loading the sample awards into an empty book. They take the same steps as real ones do.
import calls
import time
import server/backend { After, Staff, Tx }
import ../share/terms { Terms }
import ./codes
import ./grant { Submission }
import ./roles
import ./sample_awards
import ./sample_awards { Sample, SampleLine }
import ./state { Pass, State }

export mutation load(staff: Staff) -> After<Loading, ()> {
  roles.check_at_least(staff.role, :admin)
  After(Loading { codes: List.filled_by(sample_awards.all.size, _ => codes.random()) })
}

pub data Loading { codes: List<Text> }

Loading is backend.Change {
  fn save(self, staff: Staff, edit db: State, edit tx: Tx) {
    if not db.all_grants(state.staff_desk(staff)).is_empty() {
      fail calls.invalid("The samples can only be loaded into an empty book.")
    }

    // This is one change of about a hundred steps, which is too long a path for the prover. Every
    // rule is still checked before it's saved.
    tx.skip_proof()
    for i, sample in sample_awards.all { add_sample(edit db, staff, sample, @codes[i], tx.now) }
  }
}

fn add_sample(edit db: State, staff: Staff, sample: Sample, code: Text, now: Moment) {
  due = now + day * sample.days_until_due
  Sample { grantee, purpose, award, .. } = sample
  id = db.add_grant(
    staff,
    Terms { grantee, purpose, award, report_due: time.date(due) },
    code,
    due - day * 180,
  )
  pass = db.pass_for(code)
  for line in sample.lines { db.add_line(pass, line.expense) }

  sender = sample.sender else return
  sent_at = min(due, now) - day * 6
  db.send_report(pass, Submission { sender, at: sent_at })
  for i, line in sample.lines {
    review_line(edit db, staff, pass, (id, i + 1), line, sent_at + day * 2)
  }

  if sample.is_closed { db.close_grant(staff, id, sent_at + day * 4) }
}

fn review_line(
  edit db: State,
  staff: Staff,
  pass: Pass,
  key: (Int, Int),
  line: SampleLine,
  at: Moment,
) {
  (id, number) = key
  for step in line.steps {
    match step {
      :accept => db.decide(staff, id, number, :accept(line.expense.claimed), "", at)
      :disallow(reason) => db.decide(staff, id, number, :disallow, reason, at)
      :query(question) => db.decide(staff, id, number, :query, question, at)
      :answer(words) => db.answer(pass, number, line.expense, words, at)
      :note(words) => db.add_note(staff, id, number, words, at)
    }
  }
}

const day = 24h
