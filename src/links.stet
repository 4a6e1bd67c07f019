// The links that the teacher has made and hasn't removed, and the chains that they form.
import graph
import server/store
import ./names { Name }
import ./rejection { Rejection }

// A link works both ways, so it has just one spelling.
pub data Link { first: Name, second: Name } where first < second
pub Link is Ordered

pub type Links { rows: store.Table<Link, ()> = store.Table() }
pub Links is store.Tables

pub fn Links.new() -> Links { Links {} }

// An experiment has no link to itself.
fn link_between(a: Name, b: Name) -> Link? {
  if a == b { return none }
  if a < b { Link { first: a, second: b } } else { Link { first: b, second: a } }
}

fn Link.other_end(self, name: Name) -> Name? {
  if @first == name { @second } else if @second == name { @first } else { none }
}

pub fn Links.is_empty(self) -> Bool { @rows.size() == 0 }

pub fn Links.list(self) -> List<Link> { @rows.all().keys() }

pub fn Links.add(edit self, a: Name, b: Name) {
  if link_between(a, b) is some(link) { @rows.put(link, ()) }
}

pub fn Links.remove(edit self, a: Name, b: Name) {
  link = link_between(a, b) else fail Rejection.no_link
  if not @rows.has(link) { fail Rejection.no_link }
  @rows.remove(link)
}

pub fn Links.remove_all(edit self, name: Name) {
  for link in @list() {
    if link.other_end(name) is not none { @rows.remove(link) }
  }
}

// All that a chain of links reaches from an experiment, itself included.
pub fn Links.reach(self, start: Name) -> List<Name> {
  links = @list()
  graph.reachable([start], name => links.filter_map(link => link.other_end(name))).keys()
}
