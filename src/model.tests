// Random reviews, checked against a plain model that's written from NOTES.md. The model says
// whether each step is allowed, and what the grantees and the desk are then shown.
import calls { Edit, Seen }
import random
import server/scenarios { Reply, TestClient, anonymous, kill, start }
import ../share/expense { Expense }
import ../share/money { Amount, Money, dollars }
import ../share/sender { Sender }
import ./account { signed_in }
import ./awards { Award, award, terms_of }
import ./grant { Invitation }
import ./line { Decision, SeenLine, Status, expense_of }
import ./main { play }
import ./margin { Comparison }
import ./matching
import ./more_lines { day, inviting }
import ./report { NewLines, OwnLine, report_for }
import ./closings
import ./overview
import ./review { account_of }

with scenarios

// ## The model

// Each wording has two spellings. The first two are a near match, and the third is a slip from
// them. The two dates are a slip apart, and each is a near match of their digits.
table Shop | supplier: Str   | number: Str | other_supplier: Str | other_number: Str {
  sons     | "Hale & Sons"   | "2041"      | "hale and sons ltd" | "20-41"
  printers | "Hale Printers" | "INV-2041"  | "HALE PRINTERS"     | "inv 2041"
  slipped  | "Hale's"        | "2014"      | "The Hales"         | "#2014"
  january  | "Rooms"         | "1/12/2027" | "The Rooms"         | "1-12-2027"
  november | "Rooms"         | "11/2/2027" | "ROOMS"             | "11.2.2027"
  digits   | "Rooms"         | "1122027"   | "Rooms Inc."        | "112 2027"
  bakery   | "Bakery"        | "7"         | "Bakery, LLC"       | "7"
}

// A review draws on just one of these, so that its lines often meet.
const numbered: List<Shop> = [:sons, :printers, :slipped, :bakery]
const dated: List<Shop> = [:january, :november, :digits, :bakery]

data ModelLine {
  grant: Int,
  number: Int,
  shop: Shop,
  expense: Expense,
  status: Status = :draft,
  reason: Text = "",
  was_queried: Bool = false,
  sent_under: Int = 0,  // how many invitations its grant had had when it was sent
}

data ModelGrant {
  letter: Award,
  award: Amount,
  lines_added: Int = 0,
  is_sent: Bool = false,
  invitations: Int = 0,
  is_invited: Bool = false,
  is_closed: Bool = false,
  is_repaid: Bool = false,
}

type Model {
  shops: List<Shop>,
  grants: List<ModelGrant> = [],
  lines: List<ModelLine> = [],
  receipts: List<Int> = [0, 1, 2, 3, 4, 5, 6],  // by shop
  receipts_made: Int = 7,
  told_apart: Set<(Shop, Shop)> = Set(),
}

fn ModelLine.accepted(self) -> Money {
  if @status is :accepted(amount) { amount } else { 0 }
}

fn ModelLine.claimed(self) -> Money {
  if @status is :withdrawn { 0 } else { @expense.claimed }
}

fn ModelLine.stands(self) -> Bool { @status is :waiting | :queried | :accepted(_) }

fn Model.lines_of(self, grant: Int) -> List<ModelLine> {
  @lines.filter(line => line.grant == grant)
}

fn Model.accepted_for(self, grant: Int) -> Money { @lines_of(grant).sum(line => line.accepted()) }

fn Model.receipt(self, line: ModelLine) -> Int { @receipts[Int(line.shop)] }

// The sent lines on a line's receipt.
fn Model.sharing(self, line: ModelLine) -> List<ModelLine> {
  @lines.filter(other => other.status is not :draft and @receipt(other) == @receipt(line))
}

fn Model.wordings(self, line: ModelLine) -> Int {
  Set.of(@sharing(line).map(other => other.shop)).size
}

fn Model.room(self, line: ModelLine) -> Money {
  others = @sharing(line).filter(other => other != line and other.stands())
  cost = (others + [line]).map(other => other.expense.cost).min() else panic("there's a line")
  on_receipt = cost - others.sum(other => other.accepted())
  in_award = @grants[line.grant].award - @accepted_for(line.grant) + line.accepted()
  max(0, min(line.claimed(), min(on_receipt, in_award)))
}

// The reason that a line is left with, if `sum` is accepted on it now.
fn Model.reason(self, line: ModelLine, sum: Money, typed: Text) -> Text {
  if not typed.is_blank() or sum != @room(line) or sum == line.expense.claimed { return typed }
  in_award = @grants[line.grant].award - @accepted_for(line.grant) + line.accepted()
  if sum == in_award { return "Only {dollars(sum)} of the award was left." }

  others = @sharing(line).filter(other => other != line and other.stands())
  accepted = others.sum(other => other.accepted())
  cost = sum + accepted

  // A code shows nothing of another report, or of a ruling.
  own = others.filter(other => other.grant == line.grant and other.shop == line.shop)
  if others.any(other => other.accepted() > 0 and not own.has(other)) { return typed }
  if not (own + [line]).any(one => one.expense.cost == cost) { return typed }

  given = "This receipt's cost is given as {dollars(cost)}"
  if accepted == 0 { return "{given}." }
  "{given}, and {dollars(accepted)} of it had already been accepted."
}

fn look_alike(a: ModelLine, b: ModelLine) -> Bool {
  match (a.shop, b.shop) {
    (:bakery, _) | (_, :bakery) => false
    (:slipped, _) | (_, :slipped) | (:january, :november) | (:november, :january) => (a.grant
          != b.grant
        or a.sent_under != b.sent_under)
      and a.expense.cost == b.expense.cost
      and a.expense.cost >= 10
    else => true
  }
}

fn Model.open_near_matches(self, line: ModelLine) -> List<ModelLine> {
  @lines.filter(other => {
    other.stands()
      and @receipt(other) != @receipt(line)
      and look_alike(line, other)
      and not @told_apart.has((line.shop, other.shop))
  })
}

fn Model.has_open_near_match(self, line: ModelLine) -> Bool {
  not @open_near_matches(line).is_empty()
}

// Even a near match that's been ruled different is in the margin.
fn Model.is_clear(self, line: ModelLine) -> Bool {
  line.status is :waiting
    and not line.was_queried
    and @sharing(line) == [line]
    and not @lines.any(other => other != line and other.stands() and look_alike(line, other))
}

fn Model.is_over_cost(self, line: ModelLine) -> Bool {
  total = @sharing(line).sum(other => other.accepted())
  line.accepted() > 0 and @sharing(line).any(other => other.stands() and other.expense.cost < total)
}

fn Model.holds_up_closing(self, line: ModelLine) -> Bool {
  if line.status is :waiting | :queried or @is_over_cost(line) { return true }
  line.accepted() > 0
    and @open_near_matches(line).any(other => @sharing(other).any(one => one.accepted() > 0))
}

// ## Steps

type Kind =
  | add
  | redraft
  | remove
  | send
  | accept
  | disallow
  | query
  | reconsider
  | answer
  | withdraw
  | invite
  | uninvite
  | send_more
  | match_lines
  | tell_apart
  | look_again
  | unmatch
  | amend
  | close
  | repay
  | unrepay
  | reopen

// A step uses the parts that its kind needs. `at` and `other` are positions in the model's lines.
data Step {
  kind: Kind,
  grant: Int,
  at: Int,
  other: Int,
  shop: Shop,
  expense: Expense,
  sum: Amount,
  words: Text,
}

fn Model.allows(self, step: Step) -> Bool {
  (grant, line, other) = (@grants[step.grant], @lines[step.at], @lines[step.other])
  is_open = not grant.is_closed
  is_sent = line.status is not :draft
  are_separate = is_sent and other.status is not :draft and @receipt(line) != @receipt(other)
  match step.kind {
    :add => is_open and (grant.is_invited or not grant.is_sent)
    :redraft | :remove => is_open and (grant.is_invited or not grant.is_sent) and not is_sent
    :send => is_open and not grant.is_sent
    :invite => is_open and grant.is_sent and not grant.is_invited
    :uninvite | :send_more => grant.is_invited
    :accept => is_open and is_sent and step.sum <= @room(line) and not @has_open_near_match(line)
    :disallow | :reconsider => is_open and is_sent and line.status is not :withdrawn
    :query => is_open and is_sent
    :answer | :withdraw => is_open and line.status is :queried
    :match_lines => {
      together = @sharing(line) + @sharing(other)
      total = together.sum(one => one.accepted())
      are_separate and together.all(one => not one.stands() or total <= one.expense.cost)
    }
    :tell_apart | :look_again => are_separate
    :unmatch => is_sent
    :amend => is_open and step.sum >= @accepted_for(step.grant)
    :close => {
      is_open
        and not grant.is_invited
        and not @lines_of(step.grant).any(one => @holds_up_closing(one))
    }
    :repay | :unrepay => grant.is_closed and @accepted_for(step.grant) < grant.award
    :reopen => grant.is_closed and not grant.is_repaid
  }
}

fn Model.apply(edit self, step: Step) {
  Step { kind, grant, at, shop, expense, sum, words, .. } = step
  (line, other) = (copy @lines[at], copy @lines[step.other])
  match kind {
    :add => {
      @grants[grant].lines_added += 1
      @lines.push(ModelLine { grant, number: @grants[grant].lines_added, shop, expense })
    }
    :redraft => @lines[at] = ModelLine { ..line, shop, expense }
    :remove => _ = @lines.remove(at)
    :send | :send_more => {
      @grants[grant].is_sent = true
      @grants[grant].is_invited = false
      for edit draft in @lines {
        if draft.grant == grant and draft.status is :draft {
          draft.status = :waiting
          draft.sent_under = @grants[grant].invitations
        }
      }
    }
    :invite => {
      @grants[grant].is_invited = true
      @grants[grant].invitations += 1
    }
    :uninvite => @grants[grant].is_invited = false
    :accept => {
      reason = @reason(line, sum, words)
      @lines[at] = ModelLine { ..line, status: :accepted(sum), reason }
    }
    :disallow => @lines[at] = ModelLine { ..line, status: :disallowed, reason: words }
    :query => @lines[at] = ModelLine { ..line, status: :queried, reason: "", was_queried: true }
    :reconsider => @lines[at] = ModelLine { ..line, status: :waiting, reason: "" }
    :answer => @lines[at] = ModelLine { ..line, shop, expense, status: :waiting }
    :withdraw => @lines[at].status = :withdrawn
    :match_lines => {
      (kept, merged) = (@receipt(line), @receipt(other))
      @receipts = @receipts.map(receipt => if receipt == merged { kept } else { receipt })
    }
    :tell_apart | :look_again => for pair in [(line.shop, other.shop), (other.shop, line.shop)] {
      if kind is :tell_apart {
        _ = @told_apart.add(pair)
      } else {
        _ = @told_apart.swap_remove(pair)
      }
    }
    :unmatch => {
      @receipts[Int(line.shop)] = @receipts_made
      @receipts_made += 1
    }
    :amend => @grants[grant].award = sum
    :close | :reopen => @grants[grant].is_closed = kind is :close
    :repay | :unrepay => @grants[grant].is_repaid = kind is :repay
  }
}

// ## The server

fn Model.shown(self, line: ModelLine) -> OwnLine {
  lines = report_for(@grants[line.grant].letter).lines
  copy lines.first_where(one => one.number == line.number) else panic("the server has lost a line")
}

fn Model.seen(self, line: ModelLine) -> SeenLine {
  grant_id = @grants[line.grant].letter.id
  SeenLine { grant_id, number: line.number, revision: @shown(line).revision }
}

// The grant's latest invitation, which may have ended.
fn ModelGrant.invitation(self) -> Invitation {
  Invitation {
    number: @invitations,
    message: "Please list other spending.",
    due: day("2027-03-15"),
  }
}

fn Model.send(self, admin: TestClient, step: Step) -> Reply {
  (grant, line, other) = (@grants[step.grant], @lines[step.at], @lines[step.other])
  (id, code, grantee) = (grant.letter.id, grant.letter.code, anonymous())
  sender = Sender { name: "Di", contact: "di@example.com" }
  match step.kind {
    :add => grantee.post_call(Server.report.add_line(code, step.expense))
    :redraft => {
      change = Edit.of(line.expense, step.expense)
      grantee.post_call(Server.report.change_line(code, line.number, change))
    }
    :remove => grantee.post_call(Server.report.remove_line(code, Seen.of(@shown(line))))
    :send => {
      grantee.post_call(Server.report.send(code, Seen.of(report_for(grant.letter).lines), sender))
    }
    :invite => admin.post_call(inviting(grant.letter))
    :uninvite => admin.post_call(Server.more_lines.withdraw(id, Seen.of(grant.invitation())))
    :send_more => {
      drafts = @lines_of(step.grant).filter(one => one.status is :draft)
      seen = NewLines { invitation: grant.invitation(), lines: drafts.map(one => @shown(one)) }
      grantee.post_call(Server.report.send_more(code, Seen.of(seen), sender))
    }
    :answer | :withdraw => {
      expense: Expense? = if step.kind is :answer { step.expense } else { none }
      grantee.post_call(Server.report.answer(code, Seen.of(@shown(line)), expense, "So"))
    }
    :accept => @decide(admin, line, :accept(step.sum), step.words)
    :disallow => @decide(admin, line, :disallow, step.words)
    :query => @decide(admin, line, :query, "Why?")
    :reconsider => @decide(admin, line, :reconsider, step.words)
    :match_lines | :tell_apart | :look_again => {
      is_told_apart = @told_apart.has((line.shop, other.shop))
      seen = Seen.of(Comparison { first: @seen(line), second: @seen(other), is_told_apart })
      if step.kind is :match_lines { return admin.post_call(Server.matching.link(seen)) }
      admin.post_call(Server.matching.set_told_apart(seen, step.kind is :tell_apart))
    }
    :unmatch => {
      (seen, sharing) = (Seen.of(@seen(line)), @sharing(line))
      if @wordings(line) < 3 { return admin.post_call(Server.matching.unlink(seen)) }
      page = @seen(sharing[step.other % sharing.size])
      admin.post_call(Server.matching.unlink_chosen(page.grant_id, page.number, seen))
    }
    :amend => {
      change = Edit.of(terms_of("Choir", grant.award), terms_of("Choir", step.sum))
      admin.post_call(Server.awards.amend(id, change))
    }
    :close | :reopen | :repay | :unrepay => {
      seen = Seen.of(account_of(admin, grant.letter).balance)
      admin.post_call(match step.kind {
        :close => Server.closings.close(id, seen)
        :reopen => Server.closings.reopen(id, seen)
        else => Server.closings.set_repaid(id, seen, step.kind is :repay)
      })
    }
  }
}

fn Model.decide(self, admin: TestClient, line: ModelLine, decision: Decision, words: Str) -> Reply {
  admin.post_call(Server.review.decide(Seen.of(@seen(line)), decision, words))
}

fn Model.compare(self, admin: TestClient) {
  listed = admin.send(Server.overview.grants())
  for index, grant in @grants {
    (lines, report) = (@lines_of(index), report_for(grant.letter))
    sent = lines.filter(line => line.status is not :draft)
    if grant.is_sent and not grant.is_closed {
      is_settled = not lines.any(one => @holds_up_closing(one))
      expect (listed[index].stage is :ready_to_close) == (is_settled and not grant.is_invited)
      expect (listed[index].stage is :invited) == (is_settled and grant.is_invited)
      expect listed[index].stage is :to_review or not lines.any(one => @is_over_cost(one))
    }

    expect report.lines.map(line => (line.number, line.expense, line.status))
      == lines.map(line => (line.number, line.expense, line.status))
    expect report.lines.map(line => Text(line.reason)) == lines.map(line => line.reason)
    expect report.terms.award == grant.award and (report.submission is not none) == grant.is_sent
    expect report.lines.map(line => line.added_at is not none)
      == lines.map(line => line.sent_under > 0)
    expect report.invitation == if grant.is_invited { some(grant.invitation()) } else { none }
    expect report.claimed == (if grant.is_sent { sent } else { lines }).sum(line => line.claimed())
    expect report.accepted == @accepted_for(index) and report.accepted <= grant.award
    expect (report.closing is not none) == grant.is_closed
    if report.closing is some(closing) {
      expect report.accepted + closing.to_return == grant.award
      expect closing.is_repaid == grant.is_repaid
    }

    account = account_of(admin, grant.letter)
    expect account.balance.accepted == @accepted_for(index)
    expect account.lines.map(line => line.number) == sent.map(line => line.number)
    expect account.claimed == sent.sum(line => line.claimed())
    for i, reviewed in account.lines {
      (line, sharing) = (sent[i], @sharing(sent[i]))
      accepted = sharing.sum(other => other.accepted())
      expect line.accepted() == 0 or accepted <= line.expense.cost
      expect reviewed.room == @room(line) and reviewed.line.reason == line.reason
      expect reviewed.margin.has_open_near_match == (line.stands() and @has_open_near_match(line))
      expect (reviewed.margin.shared is not none) == (sharing.size > 1)
      expect reviewed.margin.wordings == @wordings(line)
      expect reviewed.is_clear == @is_clear(line)
      if reviewed.margin.shared is some(shared) {
        expect shared.tally.accepted == accepted
        expect shared.tally.claimed == sharing.sum(other => other.claimed())
      }
    }
  }
}

// ## Playing at random

// Returns a kind of step that suits a line's stage, or now and then any kind at all.
fn Model.draw_kind(self, edit rng: random.Rng, line: ModelLine) -> Kind {
  kinds: [Kind] = if rng.below(4) == 0 {
    Kind.all
  } else if @grants[line.grant].is_closed {
    [:repay, :unrepay, :reopen, :match_lines]
  } else if @grants[line.grant].is_invited and rng.below(4) > 0 {
    [:add, :add, :add, :redraft, :remove, :send_more, :send_more, :uninvite, :close]
  } else {
    match line.status {
      :draft => [:add, :redraft, :remove, :send, :send, :accept, :invite]
      :waiting => [:accept, :accept, :accept, :tell_apart, :match_lines, :query, :disallow, :invite]
      :queried => [:answer, :answer, :withdraw, :accept]
      else => [:close, :close, :query, :accept, :match_lines, :unmatch, :amend, :invite, :invite]
    }
  }

  kinds[rng.below(kinds.size)]
}

fn Model.draw(self, edit rng: random.Rng, at: Int, kind: Kind, words: Str) -> Step {
  shop = @shops[rng.below(@shops.size)]

  // A lower cost that comes in an answer may be under what's been accepted already.
  costs: [Amount] = if kind is :answer { [100, 150, 70, 20, 20] } else { [100, 100, 100, 150, 70] }
  cost = costs[rng.below(5)]
  (supplier, number) = if rng.below(2) == 0 {
    (shop.supplier, shop.number)
  } else {
    (shop.other_supplier, shop.other_number)
  }

  claimed = min(Money.units(3333) * (rng.below(2) + 1), cost)
  expense = expense_of(supplier, number, cost, claimed)

  // These are at each limit, and a penny past it.
  line = @lines[at]
  (room, accepted) = (@room(line), @accepted_for(line.grant))
  sums: [Money] = if kind is :amend {
    [accepted, accepted - 0.01, 90, 200]
  } else {
    [room, room, room + 0.01, 10]
  }

  sum = max(sums[rng.below(4)], 0.01)
  Step { kind, grant: line.grant, at, other: rng.below(@lines.size), shop, expense, sum, words }
}

// Returns each kind of step that was tried, and whether it was allowed.
fn review_at_random(seed: Int, shops: List<Shop>, steps: Int) -> Set<(Kind, Bool)> {
  var rng = random.new(seed), model = Model { shops }, tried = Set<(Kind, Bool)>()
  admin = signed_in("admin")
  for grant in 0..4 {
    (letter, expense) = (award(admin, "Choir", 120), expense_of("Bakery", "7", 100, 50))
    anonymous().send(Server.report.add_line(letter.code, expense))
    model.grants.push(ModelGrant { letter, award: 120, lines_added: 1 })
    model.lines.push(ModelLine { grant, number: 1, shop: :bakery, expense })
  }

  // Drafts don't last long, so their steps come first.
  opening = List.filled(7, Kind.add) + [:redraft, :remove, :unmatch, :look_again]
  for count in 0..steps {
    at = rng.below(model.lines.size)
    kind = opening.get(count) else model.draw_kind(edit rng, model.lines[at])
    step = model.draw(edit rng, at, kind, words: ["", "  ", "Why?"][count % 3])
    if kind is :remove and model.lines_of(step.grant).size == 1 { continue }

    // A refusal has to be a mutation's own, and not a broken rule or a panic.
    (is_allowed, status) = (model.allows(step), model.send(admin, step).status())
    expect (step, status == 200) == (step, is_allowed) and status is 200 | 400 | 404
    _ = tried.add((kind, is_allowed))
    if is_allowed { model.apply(step) }
    if count == steps / 2 {
      kill()
      start([])
    }

    model.compare(admin)
  }

  tried
}

test "the server allows and shows just what a plain model does" (seed: u16) {
  set_time_limit(5m)
  shops = each(numbered, dated)
  play(() => { _ = review_at_random(seed, shops, steps: 150) })
}

test "a long review has every kind of step, both allowed and refused" {
  set_time_limit(5m)
  play(() => {
    tried = review_at_random(1, numbered, steps: 500)
    expect Kind.all.filter(kind => not tried.has((kind, true))) == []
    expect Kind.all.filter(kind => not tried.has((kind, false))) == []
  })
}
