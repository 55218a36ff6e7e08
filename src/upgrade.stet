// Bringing forward a book that was saved before a wording's key had its date. The server does this
// once, as it starts. One old key may have become several, and no new key equals an old one.
part of state

pub fn State.add_dates_to_keys(edit self) {
  if @has_dated_keys { return }
  lines = @lines.all().values()
  new_keys = new_keys_by_old(lines)
  @rekey_matches(new_keys)
  @rekey_told_apart(new_keys)

  // A line that moves goes to a receipt that starts empty. The accepted lines go first, or an
  // undecided one with a lower cost would leave them no room.
  @refile(lines.filter(line => not @is_filed(line)).sorted_by(line => not line.is_accepted()))
  @has_dated_keys = true
}

// A key is a hash, so it can only be converted by finding the words again. A ruling may be about
// words that have since been corrected, but the answer that corrected them has kept them.
fn new_keys_by_old(lines: [Line]) -> Map<Text, Set<Text>> {
  var keys = Map<Text, Set<Text>>()
  for line in lines.filter(line => line.status is not :draft) {
    for expense in line.messages.filter_map(message => message.replaced) + [line.expense] {
      wording = Wording.of(expense)
      _ = keys.get_or_insert(wording.old_key(), Set()).add(wording.key())
    }
  }

  keys
}

// The wordings on a receipt that a reviewer has matched all stay on it, since the match doesn't say
// which of an old key's days she meant. Every other wording becomes a receipt of its own.
fn State.rekey_matches(edit self, new_keys: Map<Text, Set<Text>>) {
  var by_receipt = Map<Text, List<Text>>()
  for old_key, _ in new_keys {
    by_receipt.get_or_insert(@receipt_of(old_key), []).push(old_key)
  }

  @links.clear()
  for receipt, old_keys in by_receipt {
    if old_keys.size == 1 { continue }
    for old_key in old_keys {
      for key in new_keys[old_key] { @links.put(key, receipt) }
    }
  }
}

fn State.rekey_told_apart(edit self, new_keys: Map<Text, Set<Text>>) {
  old_pairs = @told_apart.all().keys()
  @told_apart.clear()
  for (first, second) in old_pairs {
    for a in new_keys[first] {
      for b in new_keys[second] { @told_apart.put(pair_of(a, b), true) }
    }
  }
}

// Whether it's a book that's filed rightly by keys with no dates, which a start has to let through.
fn State.awaits_upgrade(self) -> Bool {
  not @has_dated_keys and @lines.all().to_list().all(((key, line)) => {
    line.key() == key and line.receipt == @receipt_of(Wording.of(line.expense).old_key())
  })
}
