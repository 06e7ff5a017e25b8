// Simulated salvo panels, which build routes through two frames and leave some of their ties
// behind.
import cli
import error
import settings
import tasks
import ../plant { Connector, Plant }
import ../wire

const reply_timeout = 10s

pub type Count = Int where it >= 1
pub type Percent = Int where 0 <= it <= 100
pub type Stay = Duration where it >= 0s, "can't be negative"

pub data Options {
  worker: settings.Peer,  // the worker's address
  count: Count = 3,       // how many panels run at once
  salvos: Count = 10,     // how many salvos each panel fires
  on_air: Stay = 1s,      // how long a route stays up
  leak: Percent = 20,     // the percentage of salvos that leave their tie behind
  strand: Percent = 0,    // the percentage that die after their source crosspoint, before any leak
}

pub Options is cli.Cli { strand as "--strand PERCENT" }

// `connector` is the number of its own source and destination, on every frame.
data Panel { number: Int, connector: Connector }

type Ending = released | failed_partway | stranded | torn_down_by_hand

fn choose_ending(options: Options) -> Ending {
  if Random.below(100) < options.strand { return :stranded }
  if Random.below(100) >= options.leak { return :released }
  if Random.below(2) == 0 { :failed_partway } else { :torn_down_by_hand }
}

fn ask(peer: settings.Peer, request: Str) -> Text {
  tasks.limit_waits(reply_timeout, () => {
    var connection = wire.dial(peer)
    connection.ask(request)
  })
}

fn command(peer: settings.Peer, request: Str) {
  reply = ask(peer, request)
  if reply != "OK" { fail error.other("{request} got {reply}") }
}

fn peer_of(wiring: Plant, name: Str) -> settings.Peer {
  (wiring.frames.first_where(frame => frame.name == name)
    else panic("the plant was checked")).peer()
}

// Routes a signal between two frames, and says what became of it.
fn Panel.fire(self, salvo: Str, wiring: Plant, options: Options) -> Text {
  way = wiring.ties[Random.below(wiring.ties.size)]
  reply = ask(options.worker, "TAKE {salvo} {way.from} {way.to}")
  if reply == "NONE" { return "found no free tie from {way.from} to {way.to}" }
  ["GRANT", tie, ticket, output, input] =
    reply.words().list() else fail error.other("TAKE got {reply}")

  ending = choose_ending(options)
  if ending is :failed_partway { return "failed partway, and left {tie} behind" }

  (source, destination) = (peer_of(wiring, way.from), peer_of(wiring, way.to))
  command(source, "CONNECT {output} {@connector}")
  if ending is :stranded {
    return "died after its source crosspoint, and left {tie} stranded"
  }

  command(destination, "CONNECT {@connector} {input}")
  _ = tasks.sleep(options.on_air)
  command(destination, "CLEAR {@connector}")
  command(source, "CLEAR {output}")
  if ending is :torn_down_by_hand { return "was torn down by hand, and left {tie} behind" }

  command(options.worker, "RELEASE {tie} {ticket}")
  "used {tie}, and released it"
}

// Returns false if a salvo failed in a way that wasn't planned.
fn Panel.run(self, wiring: Plant, options: Options) -> Bool {
  var went_to_plan = true
  for number in 1..=options.salvos {
    salvo = "panel{@number}-{number}"
    outcome = @fire(salvo, wiring, options) catch e {
      went_to_plan = false
      "stopped: {e}"
    }

    Console.print("{salvo} {outcome}")
    _ = tasks.sleep(options.on_air)
  }

  went_to_plan
}

// Runs all the panels at once, and returns whether every salvo went to plan.
pub fn run(wiring: Plant, options: Options) -> Bool {
  if wiring.ties.is_empty() { fail error.other("the plant has no ties to route over") }
  tied = Set.of(wiring.ties.map(tie => tie.output) + wiring.ties.map(tie => tie.input))
  var panels = List<Panel>(), candidate = 0
  while panels.size < options.count {
    candidate += 1
    connector = Connector.of(candidate)
      else fail error.other("too few connectors are spare for that many panels")
    if not tied.has(connector) { panels.push(Panel { number: panels.size + 1, connector }) }
  }

  not tasks.map(panels, panel => panel.run(wiring, options)).has(false)
}
