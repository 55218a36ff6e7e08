// Finding the near matches of many lines at once, as the desk's screens do. Every line of a report
// may have to be compared with every other, so each one's text is normalized only once.
part of state

// Remembers what it has worked out, so it's only good until the next change.
pub type Matcher {
  by_number: Map<Text, List<Candidate>> = Map(),
  by_stem: Map<(Int, Text), List<Candidate>> = Map(),
  wording_counts: Map<Text, Int> = Map(),
}

data Candidate { seen: SeenLine, receipt: Text, wording: Text, sketch: Sketch }

pub data NearMatch { other: SeenLine, receipt: Text, likeness: Likeness, is_told_apart: Bool }

// Only the desk can have one, since it tells of other people's claims.
pub fn Desk.matcher(self) -> Matcher { Matcher {} }

// The standing lines that may be on the same receipt as `line`, with one for each wording.
pub fn Matcher.near_matches(edit self, db: State, line: Line) -> List<NearMatch> {
  (number, stem) = index_keys(line)
  if not @by_number.has(number) {
    @by_number[number] = candidates(db.lines.all_with_key(it => it.bare_number, number).values())
  }

  if not @by_stem.has(stem) {
    @by_stem[stem] = candidates(db.lines.all_with_key(it => it.cost_and_stem, stem).values())
  }

  own = candidate(line)
  var found = List<NearMatch>(), wordings = Set<Text>()
  for group in [@by_number[number][..], @by_stem[stem][..]] {
    for other in group {
      if other.receipt == own.receipt { continue }
      alike = likeness.between_sketches(own.sketch, other.sketch) else continue
      if wordings.add(other.wording) {
        is_told_apart = db.told_apart.has(pair_of(own.wording, other.wording))
        found.push(NearMatch {
          other: other.seen,
          receipt: other.receipt,
          likeness: alike,
          is_told_apart,
        })
      }
    }
  }

  found
}

// Whether money is accepted both on `line` and on a receipt that may be the same one, as it is when
// a ruling is taken back after both were accepted.
pub fn Matcher.may_be_paid_twice(edit self, db: State, line: Line) -> Bool {
  line.is_accepted()
    and @near_matches(db, line)
      .any(near => not near.is_told_apart and db.accepted_against(near.receipt) > 0)
}

// This is a loop because the proof of its rule can't follow a closure that edits the matcher.
fn State.may_have_paid_twice(self, grant_id: Int) -> Bool {
  var matcher = Matcher {}
  for line in @lines.all().under(grant_id).values() {
    if matcher.may_be_paid_twice(self, line) { return true }
  }

  false
}

// Remembers `State.wording_count`, since all of a report's lines may be on one receipt. Unmatching
// needs only one count, and doesn't come here, since its proof can't follow what's remembered.
pub fn Matcher.wording_count(edit self, db: State, desk: Desk, receipt: Str) -> Int {
  if not @wording_counts.has(receipt) { @wording_counts[receipt] = db.wording_count(desk, receipt) }
  @wording_counts[receipt]
}

fn candidates(lines: [Line]) -> List<Candidate> {
  lines.filter(line => line.is_standing()).map(candidate)
}

fn candidate(line: Line) -> Candidate {
  sketch = Sketch.of(line)
  Candidate { seen: line.seen(), receipt: line.receipt, wording: sketch.wording.key(), sketch }
}
