// Carries a cluster's mail for tests, with no faults. Delivered mail stays in flight, so that a
// test can deliver it again.
import ./clusters { Cluster, MailId }

// Delivers the mail, and returns the replies.
pub fn deliver(edit cluster: Cluster, mail: [MailId]) -> List<MailId> {
  mail.flat_map(id => cluster.deliver(id))
}

// Delivers the replies too, until there are none.
pub fn deliver_all(edit cluster: Cluster, mail: [MailId]) {
  var left = copy mail
  while not left.is_empty() { left = deliver(edit cluster, left) }
}

// Has each office sync in turn, and carries all that comes of it.
pub fn sync_all(edit cluster: Cluster) {
  for county in cluster.offices.keys() {
    mail = cluster.sync(county)
    deliver_all(edit cluster, mail)
  }
}
