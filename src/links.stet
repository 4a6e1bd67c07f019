// The links that the teacher has made and hasn't removed, and the chains that they form.
import graph
import server/store
import ./names { Name }
import ./rejection { Rejection }

// A link works both ways, so it has just one spelling.
pub data Link { first: Name, second: Name } where first < second
pub Link is Ordered

pub type Links { rows: store.Table<Link, ()> = store.Table() }
pub Links is store.Tables

pub fn Links.new() -> Links { Links {} }

// Whether two pairs are the same, in either order.
pub spec fn is_same_pair(a: Name, b: Name, first: Name, second: Name) -> Bool {
  (a == first and b == second) or (a == second and b == first)
}

// Whether there's a link between just these two.
pub spec fn Links.has(self, a: Name, b: Name) -> Bool {
  any link: Link {
    @rows.row(link) is not none and is_same_pair(a, b, link.first, link.second)
  }
}

// An experiment has no link to itself.
fn link_between(a: Name, b: Name) -> Link? {
  if a == b { return none }
  if a < b { Link { first: a, second: b } } else { Link { first: b, second: a } }
}

fn Link.other_end(self, name: Name) -> Name? {
  if @first == name { @second } else if @second == name { @first } else { none }
}

pub fn Links.is_empty(self) -> Bool {
  claim result == every a: Name, b: Name { not @has(a, b) }

  @list().is_empty()
}

pub fn Links.list(self) -> List<Link> {
  claim every link in result { @has(link.first, link.second) }
  claim every a: Name, b: Name {
    if @has(a, b) {
      any link in result { is_same_pair(a, b, link.first, link.second) }
    }
  }

  @rows.all().keys()
}

pub fn Links.add(edit self, first: Name, second: Name) {
  claim every a: Name, b: Name {
    @has(a, b) == ((old self).has(a, b) or (a != b and is_same_pair(a, b, first, second)))
  }

  if link_between(first, second) is some(link) { @rows.put(link, ()) }
}

pub fn Links.remove(edit self, first: Name, second: Name) {
  claim succeeds == (old self).has(first, second)
  claim if fails { identical(self, old self) }
  claim every a: Name, b: Name {
    @has(a, b) == ((old self).has(a, b) and not is_same_pair(a, b, first, second))
  }

  link = link_between(first, second) else fail Rejection.no_link
  if not @rows.has(link) { fail Rejection.no_link }
  @rows.remove(link)
}

pub fn Links.remove_all(edit self, name: Name) {
  claim every a: Name, b: Name {
    @has(a, b) == ((old self).has(a, b) and a != name and b != name)
  }

  doomed = @rows.all().keys().filter(link => link.other_end(name) is not none)
  for done, link in doomed {
    invariant every other: Link {
      (@rows.row(other) is not none)
        == ((old @rows).row(other) is not none and not doomed[..done].has(other))
    }

    @rows.remove(link)
  }
}

// ## Chains

spec fn Links.joins_within(self, a: Name, b: Name, steps: Int) -> Bool {
  decreases steps

  a == b or (steps > 0 and any via: Name { @joins_within(a, via, steps - 1) and @has(via, b) })
}

spec data Steps { count: Int }

// Whether a chain of links, of any length, leads from one to the other. Each is joined to itself.
pub spec fn Links.joins(self, a: Name, b: Name) -> Bool {
  opaque
  any steps: Steps { @joins_within(a, b, steps.count) }
}

// All that a chain of links reaches from an experiment, itself included.
pub fn Links.reach(self, start: Name) -> List<Name> {
  claim every name: Name { result.has(name) == @joins(start, name) }

  links = @list()
  found = graph.reachable([start], name => neighbors(links, name)).keys()
  prove every name in found, other: Name {
    if @has(name, other) { found.has(other) }
  }

  proof @chains_keep(name => found.has(name))
  prove every at, name in found {
    name == start or any earlier in 0..at { @has(found[earlier], name) }
  }

  proof @search_stays_joined(start, found, found.size)
  found
}

fn neighbors(links: [Link], name: Name) -> List<Name> {
  claim every other: Name {
    result.has(other) == any link in links { is_same_pair(name, other, link.first, link.second) }
  }

  links.filter_map(link => link.other_end(name))
}

proof fn Links.search_stays_joined(self, start: Name, found: [Name], count: Int) {
  require 0 <= count <= found.size
  require every at, name in found {
    name == start or any earlier in 0..at { @has(found[earlier], name) }
  }

  claim every at in 0..count { @joins(start, found[at]) }

  @chains_grow()
  if count > 0 { @search_stays_joined(start, found, count - 1) }
}

// ## Lemmas about chains

pub proof fn Links.chains_grow(self) {
  claim every a: Name { @joins(a, a) }
  claim every a: Name, via: Name, b: Name {
    if @joins(a, via) and @has(via, b) { @joins(a, b) }
  }

  prove every a: Name { @joins(a, a) } by { @joined_in(a, a, Steps { count: 0 }) }
  prove every a: Name, via: Name, b: Name, steps: Steps {
    if @joins_within(a, via, steps.count) and @has(via, b) { @joins(a, b) }
  } by {
    @joined_in(a, b, Steps { count: max(steps.count, 0) + 1 })
  }
}

proof fn Links.joined_in(self, a: Name, b: Name, steps: Steps) {
  claim if @joins_within(a, b, steps.count) { @joins(a, b) }
}

// What every link passes on, every chain does.
pub proof fn Links.chains_keep(self, holds: fn(Name) -> Bool) {
  require every a: Name, b: Name {
    if holds(a) and @has(a, b) { holds(b) }
  }

  claim every a: Name, b: Name {
    if holds(a) and @joins(a, b) { holds(b) }
  }

  prove every steps: Steps {
    every a: Name, b: Name {
      if holds(a) and @joins_within(a, b, steps.count) { holds(b) }
    }
  } by {
    @short_chains_keep(holds, steps.count)
  }
}

proof fn Links.short_chains_keep(self, holds: fn(Name) -> Bool, steps: Int) {
  require every a: Name, b: Name {
    if holds(a) and @has(a, b) { holds(b) }
  }

  claim every a: Name, b: Name {
    if holds(a) and @joins_within(a, b, steps) { holds(b) }
  }

  if steps > 0 { @short_chains_keep(holds, steps - 1) }
}

pub proof fn Links.chains_combine(self) {
  claim every a: Name { @joins(a, a) }
  claim every a: Name, b: Name {
    if @has(a, b) { @joins(a, b) }
  }

  claim every a: Name, b: Name, c: Name {
    if @joins(a, b) and @joins(b, c) { @joins(a, c) }
  }

  claim every a: Name, b: Name { @joins(a, b) == @joins(b, a) }

  @chains_grow()
  prove every a: Name {
    every b: Name, c: Name {
      if @joins(a, b) and @joins(b, c) { @joins(a, c) }
    }
  } by {
    @chains_keep(name => @joins(a, name))
  }

  prove every a: Name {
    every b: Name {
      if @joins(a, b) { @joins(b, a) }
    }
  } by {
    @chains_keep(name => @joins(name, a))
  }
}
