// Upgrades the data of an earlier broker, which stored families but no links.
part of state

// Any other class that has no links has each experiment alone in its family.
pub fn State.has_old_families(self) -> Bool {
  claim result == (@links.is_empty() and any a: Name, b: Name { a != b and @reveals(a, b) })

  @links.is_empty()
    and @experiments.all().keys().any(name => @family_of(name).any(other => other != name))
}

// Each pair in such a family counts as one link.
pub fn State.link_old_families(edit self) {
  claim identical(self, State { ..old self, links: @links })
  claim if (old self).has_true_families() { identical(self, old self) }
  claim if (old @links).is_empty() {
    every a: Name, b: Name { @links.has(a, b) == (a != b and @reveals(a, b)) }
  }

  claim if (old @links).is_empty() and @is_valid() { @has_true_families() }

  prove if @links.is_empty() {
    every a: Name {
      every b: Name {
        if @links.joins(a, b) { a == b }
      }
    }
  }

  if not @has_old_families() { return }
  names = @experiments.all().keys()
  for done, name in names {
    invariant every a: Name, b: Name {
      @links.has(a, b)
        == (a != b and @reveals(a, b) and (names[..done].has(a) or names[..done].has(b)))
    }

    spec earlier = @links
    family = @family_of(name)
    for at, other in family {
      invariant every a: Name, b: Name {
        @links.has(a, b)
          == (earlier.has(a, b)
            or (a != b
              and ((a == name and family[..at].has(b)) or (b == name and family[..at].has(a)))))
      }

      @links.add(name, other)
    }
  }

  proof @links.chains_combine()
}
