// Which of the ties on offer a TAKE gets.
part of ledger

spec fn is_offered_between(record: TieRecord, from: Str, to: Str) -> Bool {
  is_on_offer(record) and record.tie.from == from and record.tie.to == to
}

// A checked tie comes before an unchecked one. Otherwise an ordinary tie comes before a spare.
spec fn comes_before(record: TieRecord, other: TieRecord) -> Bool {
  if record.is_unchecked != other.is_unchecked { return other.is_unchecked }
  other.tie.spare and not record.tie.spare
}

// Whether a tie that comes before `record` is on offer between the same frames.
spec fn is_outranked(record: TieRecord, records: [TieRecord]) -> Bool {
  any other in records {
    is_offered_between(other, record.tie.from, record.tie.to) and comes_before(other, record)
  }
}

fn TieRecord.can_carry(self, from: Str, to: Str) -> Bool {
  @hold is none and not @is_withheld and @tie.from == from and @tie.to == to
}

// A TAKE gets the lowest rank on offer. A spare only costs money, while an unchecked tie may still
// carry somebody's route.
table rank_of(is_unchecked: Bool, is_spare: Bool) -> Int {
  false | false => 0
  false | true  => 1
  true  | false => 2
  true  | true  => 3
}

fn TieRecord.rank(self) -> Int { rank_of(@is_unchecked, @tie.spare) }

// Returns the position of the first tie on offer that has the lowest rank.
fn Ledger.find_best(self, from: Str, to: Str) -> Size? {
  var best: Size? = none
  for at, record in @records {
    if not record.can_carry(from, to) { continue }
    if record.rank() == 0 { return at }
    if best is some(earlier) and @records[earlier].rank() <= record.rank() { continue }
    best = at
  }

  best
}

fn Ledger.offers_better_than(self, record: TieRecord) -> Bool {
  claim result == is_outranked(record, @records)

  record.rank() > 0
    and @records.any(
      other => other.can_carry(record.tie.from, record.tie.to) and other.rank() < record.rank()
    )
}
