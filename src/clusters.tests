import ./audits
import ./carriers
import ./forms { Action, FormId }
import ./samples { ann, for_ann, move, on, register, withdrawal }

type Three = Int where 1 <= it <= 3
type Kind = register | move | retire

// `which` picks one of the messages in flight. A withdrawal names one of the office's last three
// numbers, whether or not that's a move.
type Event =
  | enter(county: Three, kind: Kind, day: Three, minute: Three, is_capitals: Bool)
  | withdraw(county: Three, back: Three, brings_move: Bool)
  | sync(county: Three)
  | deliver(which: u8, is_repeated: Bool)
  | deliver_newest
  | lose(which: u8)

// The cluster with one office replaced, which no step could do. It's for testing the driver.
pub fn with_office(cluster: Cluster, office: Office) -> Cluster {
  var changed = copy cluster
  changed.offices[office.county] = office
  changed
}

fn action_of(kind: Kind) -> Action {
  match kind {
    :register => register(1)
    :move => move(2)
    :retire => :retire
  }
}

fn Cluster.pick(self, which: Int) -> MailId? {
  if @in_flight.is_empty() { return none }
  @in_flight.keys().sorted_by(id => -Int(id))[which % @in_flight.size]
}

fn Cluster.ask_about(self, id: FormId) -> MailId? {
  @in_flight.keys()
    .first_where(each => @in_flight[each].message is :ask(:form(form)) and form.id == id)
}

test "whatever the network does, a voter is active once at most, and every form is decided" (
  events: List<Event>,
) {
  var cluster = Cluster.new(3), taken = List<Filing>()
  for event in events {
    match event {
      :enter(county, kind, day, minute, is_capitals) => {
        person = if is_capitals { samples.person("ANN LEE", "1970-01-01") } else { ann() }
        request = Request { person, action: action_of(kind), filled_in: on(day, minute) }
        taken.push(:form(cluster.offices[County(county)].next_form(request)))
        _ = cluster.enter(County(county), request)
      }
      :withdraw(county, back, brings_move) => {
        regret = withdrawal(county, cluster.offices[County(county)].forms_taken - back)
        taken.push_unique(:withdrawal(regret))
        mail = cluster.withdraw(regret)

        // The office doesn't ask about a withdrawal that its copy of the file has already.
        is_asking = cluster.offices[County(county)].is_pending(:withdrawal(regret))
        if brings_move and is_asking and cluster.ask_about(regret.move) is some(held) {
          cluster.join_asks(mail[0], held)
        }
      }
      :sync(county) => _ = cluster.sync(County(county))
      :deliver(which, is_repeated) => if cluster.pick(which) is some(id) {
        _ = cluster.deliver(id)
        if not is_repeated { cluster.discard(id) }
      }
      :deliver_newest => if cluster.pick(0) is some(id) {
        _ = cluster.deliver(id)
        cluster.discard(id)
      }
      :lose(which) => if cluster.pick(which) is some(id) { cluster.discard(id) }
    }

    expect active_count(cluster.offices, ann().key) <= 1
  }

  // What's still in flight comes late, and newest first.
  late = cluster.in_flight.keys().sorted_by(id => -Int(id))
  carriers.sync_all(edit cluster)
  carriers.deliver_all(edit cluster, late)
  for _ in 0..9 { carriers.sync_all(edit cluster) }
  for _, office in cluster.offices {
    expect office.is_reconciled() and office.files == cluster.offices[County(1)].files
    expect office.custody(ann().key).version == taken.size
    expect taken.all(filing => office.is_decided(filing))
  }

  if not taken.is_empty() { expect audits.check_voter(cluster.offices, taken) is none }
}

test "the count sees a voter who is active in two counties" {
  // These two offices disagree about how many counties there are, so each thinks that it's home.
  request = Request { ..for_ann(register(1), 1), person: samples.person("Bo", "1970-01-02") }
  var all =
    Map.of_pairs([(County(1), Office.new(County(1), 1)), (County(2), Office.new(County(2), 2))])
  for county in all.keys() { _ = all[county].step(:request(request)) }
  expect active_count(all, request.person.key) == 2
  expect active_count(all, ann().key) == 0
}
