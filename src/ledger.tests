import ./samples { idle_ledger }

test "ties are handed out until none is left between those frames" {
  var ledger = idle_ledger()
  expect ledger.hand_out("news", "a", "b") == Grant { tie: samples.ties()[0], ticket: 1 }
  expect ledger.hand_out("sport", "a", "b") == Grant { tie: samples.ties()[1], ticket: 2 }
  expect ledger.hand_out("film", "a", "b") is none
  expect ledger.counts() == Counts { free: 1, taken: 2 }
}

test "a tie only runs one way" {
  var ledger = idle_ledger()
  expect ledger.hand_out("news", "b", "a") is none
}

test "a release that's repeated doesn't free the tie's next holder" {
  var ledger = idle_ledger()
  expect ledger.hand_out("news", "b", "c")?.ticket == 1
  expect not ledger.release("AB1", 1)
  expect ledger.release("BC1", 1)
  expect ledger.hand_out("news", "b", "c")?.ticket == 2
  expect not ledger.release("BC1", 1)
  expect ledger.counts() == Counts { free: 2, taken: 1 }
}

const bc1: Size = 2

fn Ledger.begin(edit self) -> Poll { @begin_poll(Moment.epoch()) }

// Runs a poll for each sighting of BC1, and returns what the last one concludes.
fn Ledger.watch(edit self, sightings: [Sighting]) -> Orphan? {
  var found: Orphan? = none
  for sighting in sightings {
    poll = @begin()
    @observe(bc1, poll, sighting)
    found = @orphan(bc1, poll)
  }

  found
}

fn is_orphaned_by(sightings: [Sighting]) -> Bool {
  var ledger = idle_ledger()
  expect ledger.hand_out("news", "b", "c") is not none
  ledger.watch(sightings) is not none
}

test is_orphaned_by {
  [:unused]                             => false
  [:unused, :unused]                    => true
  [:used, :unused]                      => false
  [:unused, :used, :unused]             => false
  [:unused, :unknown]                   => false
  [:unused, :unknown, :unused]          => false
  [:unused, :unknown, :unused, :unused] => true
  [:unused, :unused, :unknown]          => false
}

test "a free tie is never an orphan" {
  var ledger = idle_ledger()
  expect ledger.watch([:unused, :unused, :unused]) is none
}

test "a poll that began before a tie was taken doesn't count against it" {
  var ledger = idle_ledger()
  overtaken = ledger.begin()
  expect ledger.hand_out("news", "b", "c") is not none
  ledger.observe(bc1, overtaken, :unused)
  expect ledger.orphan(bc1, overtaken) is none
  expect ledger.watch([:unused]) is none

  found = ledger.watch([:unused]) else panic("two later polls have found it unused")
  expect found.tie == "BC1" and found.owner == "news"
  expect found.unused.first.number == 3 and found.unused.last.number == 4

  ledger.reclaim(bc1, found.unused.last)
  expect ledger.counts() == Counts { free: 3, taken: 0 }
}

test "a free tie is withheld until a poll finds it unused, and while a route uses it" {
  var ledger = Ledger.new(samples.ties())
  for sighting in [Sighting.unknown, :used, :unknown] {
    _ = ledger.watch([sighting])
    expect ledger.hand_out("news", "b", "c") is none
  }

  _ = ledger.watch([:unused, :used])
  expect ledger.hand_out("news", "b", "c") is none
  _ = ledger.watch([:unused])
  expect ledger.hand_out("news", "b", "c") is not none
}

test "a released tie is on offer at once, even if a poll under way saw the old route" {
  var ledger = idle_ledger()
  expect ledger.hand_out("news", "b", "c")?.ticket == 1
  _ = ledger.watch([:used])
  overtaken = ledger.begin()
  expect ledger.release("BC1", 1)
  ledger.observe(bc1, overtaken, :used)
  expect ledger.hand_out("sport", "b", "c") is not none
}

const ab1: Size = 0

test "a released tie comes last, until a poll that began after the release finds it unused" {
  var ledger = idle_ledger()
  expect ledger.hand_out("news", "a", "b")?.ticket == 1
  overtaken = ledger.begin()
  expect ledger.release("AB1", 1)
  ledger.observe(ab1, overtaken, :unused)

  (sighting, granted) = each((Sighting.unknown, "AB2"), (Sighting.unused, "AB1"))
  later = ledger.begin()
  ledger.observe(ab1, later, sighting)
  expect ledger.hand_out("sport", "a", "b")?.tie.name == granted
}

test "a TAKE that's refused leaves a tie unchecked, and doesn't stop a poll from checking it" {
  var ledger = idle_ledger()
  _ = (ledger.hand_out("news", "a", "b"), ledger.hand_out("sport", "a", "b"))
  expect ledger.release("AB2", 2) and ledger.release("AB1", 1)
  poll = ledger.begin()
  expect ledger.hand_out("film", "a", "b") == Grant { tie: samples.ties()[ab1], ticket: 3 }
  ledger.withdraw("AB1", 3)

  (sighting, granted) = each((Sighting.unknown, "AB2"), (Sighting.unused, "AB1"))
  ledger.observe(ab1, poll, sighting)
  ledger.observe(ab1 + 1, poll, :unused)
  expect ledger.hand_out("film", "a", "b")?.tie.name == granted
}

test "a renewal starts the count again, but can't bring back a reclaimed tie" {
  var ledger = idle_ledger()
  expect ledger.hand_out("news", "b", "c")?.ticket == 1
  for _ in 0..3 {
    expect ledger.watch([:unused]) is none and ledger.renew("BC1", 1)
  }

  found = ledger.watch([:unused, :unused]) else panic("it's no longer renewed")
  ledger.reclaim(bc1, found.unused.last)
  expect not ledger.renew("BC1", 1)
}

test "a restart keeps a hold that a poll has found unused" {
  var ledger = idle_ledger()
  expect ledger.hand_out("news", "b", "c")?.ticket == 1
  expect ledger.watch([:unused]) is none

  var restarted = Ledger.new(samples.ties(), ledger.holdings())
  expect restarted.watch([:unused]) is none
  expect restarted.hand_out("sport", "b", "c") is none and restarted.renew("BC1", 1)
}

const at_source: Sighting = :half_used(HalfRoute { end: :source, outputs: [13] })
const feeds_5: Sighting = :half_used(HalfRoute { end: :destination, outputs: [5] })
const feeds_7: Sighting = :half_used(HalfRoute { end: :destination, outputs: [7] })

// Returns the positions of the sightings at which BC1 becomes stranded, if that takes three polls.
fn strandings(sightings: [Sighting]) -> List<Int> {
  var ledger = idle_ledger(stranded_after: 3), found = List<Int>()
  for at, sighting in sightings {
    poll = ledger.begin()
    ledger.observe(bc1, poll, sighting)
    if not ledger.newly_stranded(poll).is_empty() { found.push(at) }
  }

  found
}

test strandings {
  [at_source, at_source]                                  => []
  [at_source, at_source, at_source, at_source, at_source] => [2]
  [feeds_5, feeds_7, feeds_5]                             => [2]
  [at_source, at_source, feeds_5, feeds_5, feeds_5]       => [4]
  [at_source, at_source, :used, at_source, at_source]     => []
  [at_source, at_source, :unused, at_source, at_source]   => []
  [at_source, at_source, :unknown, at_source, at_source]  => []
  [feeds_5, feeds_5, feeds_5, :unknown, feeds_5, feeds_5, feeds_5] => [2, 6]
}

type Touch = nothing | hand_out | renew | release
type Seen = both_ends | source | destination | neither | no_answer

// What a panel does before one poll and during it, and what that poll finds on BC1.
data Round { before: Touch, during: Touch, seen: Seen, times: Times }
type Times = Int where 1 <= it <= 4

// Returns whether the ledger accepted it.
fn Ledger.try_touch(edit self, touch: Touch) -> Bool {
  match touch {
    :nothing => false
    :hand_out => @hand_out("news", "b", "c") is not none
    :renew => @renew("BC1", @next_ticket - 1)
    :release => @release("BC1", @next_ticket - 1)
  }
}

// README.md's definition of a stranded tie, given what the polls since the last touch found.
fn is_stranded_given(polls: [Seen], count: Int) -> Bool {
  latest = polls.last_items(count)
  latest.size == count
    and (latest.all(seen => seen is :source) or latest.all(seen => seen is :destination))
}

table sighting_for(seen: Seen) -> Sighting {
  :both_ends   => :used
  :source      => at_source
  :destination => feeds_5
  :neither     => :unused
  :no_answer   => :unknown
}

test "a tie is stranded just while its last N polls say so" (rounds: List<Round>, count: Times) {
  needed = count + 1
  var ledger = idle_ledger(needed), polls = List<Seen>()
  for round in rounds {
    for time in 0..round.times {
      if time == 0 and ledger.try_touch(round.before) { polls.clear() }
      poll = ledger.begin()
      is_outdated = time == 0 and ledger.try_touch(round.during)
      if is_outdated { polls.clear() }
      was_stranded = is_stranded_given(polls, needed)
      expect ledger.stranded().is_empty() == not was_stranded

      ledger.observe(bc1, poll, sighting_for(round.seen))
      if not is_outdated { polls.push(round.seen) }
      is_now = is_stranded_given(polls, needed)
      expect ledger.stranded().is_empty() == not is_now
      expect ledger.newly_stranded(poll).map(found => (found.polls.first.number, found.polls.last))
        == if is_now and not was_stranded { [(poll.number - needed + 1, poll)] } else { [] }
    }
  }
}

type Standing = checked | unchecked | withheld | taken | runs_elsewhere

data TrunkTie { is_spare: Bool, standing: Standing }
type Trunk = List<TrunkTie> where it.size <= 8

// A ledger whose ties are named by their positions, and run from a to b unless they run elsewhere.
fn ledger_of(trunk: Trunk) -> Ledger {
  var records = List<TieRecord>()
  for at, TrunkTie { is_spare, standing } in trunk {
    to: Name = if standing is :runs_elsewhere { "c" } else { "b" }
    tie = Tie { name: "{at}", from: "a", output: at + 1, to, input: at + 1, spare: is_spare }
    records.push(TieRecord {
      tie,
      hold: if standing is :taken { Grant { tie, ticket: 0 }.hold("old") } else { none },
      is_withheld: standing is :withheld,
      is_unchecked: standing is :unchecked,
    })
  }

  Ledger { records, next_ticket: 1, stranded_after: 2 }
}

// Takes ties from a to b until it's refused, and returns their positions.
fn order_of_grants(trunk: Trunk) -> List<Int> {
  var ledger = ledger_of(trunk), granted = List<Int>()
  while ledger.hand_out("news", "a", "b") is some(grant) {
    expect ledger.confirm(grant.tie.name, grant.ticket) is :confirmed
    granted.push(grant.tie.output - 1)
  }

  granted
}

fn ordinary(standing: Standing) -> TrunkTie { TrunkTie { is_spare: false, standing } }
fn spare(standing: Standing) -> TrunkTie { TrunkTie { is_spare: true, standing } }

test order_of_grants {
  []                                        => []
  [spare(:checked), spare(:checked)]        => [0, 1]
  [spare(:checked), ordinary(:checked)]     => [1, 0]
  [spare(:unchecked), ordinary(:checked)]   => [1, 0]
  [spare(:unchecked), ordinary(:unchecked)] => [1, 0]
  [spare(:unchecked), spare(:checked)]      => [1, 0]
  [ordinary(:unchecked), spare(:checked)]   => [1, 0]  // NOTES.md's rule 9.
  [ordinary(:runs_elsewhere), ordinary(:withheld), spare(:unchecked)] => [2]
  [spare(:withheld), spare(:taken), spare(:runs_elsewhere)] => []
}

test "every tie on offer is granted, checked ones first, and then ordinary ones first" (
  trunk: Trunk,
) {
  kinds = [ordinary(:checked), spare(:checked), ordinary(:unchecked), spare(:unchecked)]
  positions = List.filled_by(trunk.size, at => at)
  expect order_of_grants(trunk) == kinds.flat_map(kind => positions.filter(at => trunk[at] == kind))
}
