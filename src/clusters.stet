// All of a state's offices, and the mail that's on its way between them.
//
// The caller plays the network. It can deliver any message at any time and as often as it likes, or
// never, but it can't forge one.
import maps
import ./forms { Request }
import ./offices { Envelope, Input, Office }
import ./places { County, CountyCount }
import ./records { VoterKey }

pub type MailId = distinct Int

pub type Cluster {
  pub readonly offices: Map<County, Office>,
  pub readonly in_flight: Map<MailId, Envelope> = Map(),
  pub readonly sent_count: Int = 0,
}

// Counts the precincts in which a registrant is active. An office has them in one at most.
pub fn active_count(all: Map<County, Office>, key: VoterKey) -> i128 {
  maps.count(all, office => office.active_precinct(key) is not none)
}

pub fn Cluster.new(count: CountyCount) -> Cluster {
  var all = Map<County, Office>()
  for county in places.counties(count) { all[county] = Office.new(county, count) }
  Cluster { offices: all }
}

// Has a clerk enter a form. Like the other steps, this returns the messages that were sent.
pub fn Cluster.enter(edit self, county: County, request: Request) -> List<MailId> {
  @step(county, :request(request))
}

pub fn Cluster.sync(edit self, county: County) -> List<MailId> { @step(county, :sync) }

// The message stays in flight until it's discarded, so it can be delivered again.
pub fn Cluster.deliver(edit self, id: MailId) -> List<MailId> {
  envelope = copy @in_flight[id]
  @step(envelope.to, :mail(envelope))
}

pub fn Cluster.discard(edit self, id: MailId) { @in_flight.swap_remove(id) }

fn Cluster.step(edit self, county: County, input: Input) -> List<MailId> {
  mail = @offices[county].step(input)
  @post(mail)
}

fn Cluster.post(edit self, take mail: List<Envelope>) -> List<MailId> {
  var ids = List<MailId>()
  for envelope in take mail {
    id = MailId(@sent_count)
    @sent_count += 1
    @in_flight[id] = envelope
    ids.push(id)
  }

  ids
}
