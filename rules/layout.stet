// Members who fail together, and how much may fail at once.
part of quorum

// Members who can all fail at once, such as the servers of a site. `kind` is any word of yours,
// such as "site". Repeated members, and names that a rule doesn't mention, make no difference.
pub data Domain { name: Text, kind: Text, members: List<Text> }

// Domains may be empty, nest or cross, even within a kind, and a member may be in none.
pub type Layout { pub readonly domains: List<Domain> }
  claim have_own_names(@domains)

// Panics if two domains have one name, even if their kinds differ.
pub fn Layout.new(take domains: List<Domain> = []) -> Layout {
  claim result.domains == old domains

  if first_repeat(domains.map(domain => domain.name)) is some(name) {
    panic("two domains are named {name}")
  }

  Layout { domains }
}

// Returns those of the names that no domain of this kind lists, sorted, with none twice. A slip in
// a domain's kind or members leaves someone unplaced, where the questions about outages would just
// take them to be out of harm's way. Panics if no domain is of this kind.
pub fn Layout.unplaced(self, names: [Text], kind: Text) -> List<Text> {
  claim every name: Text {
    result.has(name) == (names.has(name) and not is_placed(name, @domains, kind))
  }

  claim is_ascending(result)
  claim has_kind(@domains, kind)
  claim terminates
  claim never panics except [Layout.check_kind]

  @check_kind(kind)
  var placed = Set<Text>()
  for at, domain in @domains {
    invariant every name: Text { placed.has(name) == is_placed(name, @domains[..at], kind) }

    if domain.kind == kind { placed.extend(domain.members) }
  }

  sorted_once(names.filter(name => not placed.has(name)))
}

pub type Count = Int where it >= 0

// At most how many domains of each kind an outage has, and how many single members besides.
pub type Allowance { pub readonly domains: List<(Text, Count)>, pub readonly members: Count }

// Takes a count for each kind, as in `Allowance([("site", 1)], members: 2)`. What's left out is
// zero, and a count may exceed what exists. Panics if a kind is given twice.
pub fn Allowance.new(take domains: List<(Text, Count)> = [], members: Count = 0) -> Allowance {
  claim result.domains == old domains and result.members == members
  claim every given in old domains { result.count_for(given.0) == given.1 }
  claim every kind: Text {
    result.count_for(kind) == 0 or any given in old domains { given.0 == kind }
  }

  if first_repeat(domains.map(((kind, _)) => kind)) is some(kind) {
    panic("the kind {kind} is given twice")
  }

  Allowance { domains, members }
}

// Returns how many domains of this kind are allowed.
pub fn Allowance.count_for(self, kind: Text) -> Count {
  @domains.first_where(((own, _)) => own == kind)?.1 else 0
}

// One of an allowance's counts. Callers only meet this in claims.
pub type Counted = domains(Text) | members

fn Allowance.count(self, counted: Counted) -> Count {
  match counted {
    :domains(kind) => @count_for(kind)
    :members => @members
  }
}

fn Allowance.with_count(self, counted: Counted, count: Count) -> Allowance {
  claim result.members == if counted is :members { count } else { @members }
  claim every kind: Text {
    result.count_for(kind)
      == if counted is :domains(own) and own == kind { count } else { @count_for(kind) }
  }

  :domains(kind) = counted else return Allowance { ..self, members: count }
  var domains = copy @domains
  if domains.find_where(((own, _)) => own == kind) is some(at) {
    domains[at].1 = count
  } else {
    domains.push((kind, count))
  }

  Allowance { domains, members: @members }
}

// A mistyped kind in an allowance would allow nothing, and so pass as safe.
fn Layout.check_kinds(self, allowance: Allowance) {
  claim has_kinds(@domains, allowance)

  for (kind, _) in allowance.domains { @check_kind(kind) }
}

fn Layout.check_kind(self, kind: Text) {
  if not @domains.any(domain => domain.kind == kind) { panic("no domain is of the kind {kind}") }
}

// The names of some domains, and some single members. It hits those members, and everyone in those
// domains. In an answer, each list is sorted, with no name twice.
pub data Outage { domains: List<Text> = [], members: List<Text> = [] }

// Counts its domains and single members together.
pub fn Outage.size(self) -> Int { @domains.size + @members.size }

fn Layout.hits(self, outage: Outage, name: Text) -> Bool {
  claim result == is_hit(@domains, outage, name)

  outage.members.has(name)
    or @domains.any(domain => outage.domains.has(domain.name) and domain.members.has(name))
}

pub spec fn have_own_names(domains: [Domain]) -> Bool {
  domains.all_distinct(domain => domain.name)
}

pub spec fn is_placed(name: Text, domains: [Domain], kind: Text) -> Bool {
  any domain in domains { domain.kind == kind and domain.members.has(name) }
}

pub spec fn is_hit(domains: [Domain], outage: Outage, name: Text) -> Bool {
  outage.members.has(name)
    or any domain in domains { outage.domains.has(domain.name) and domain.members.has(name) }
}

pub spec fn members_hit(domains: [Domain], outage: Outage) -> [Text] {
  claim every name: Text { result.has(name) == is_hit(domains, outage, name) }

  outage.members
    + domains.filter(domain => outage.domains.has(domain.name)).flat_map(domain => domain.members)
}

// Those of a group who weren't hit.
pub spec fn unhit(group: [Text], domains: [Domain], outage: Outage) -> [Text] {
  claim every name: Text {
    result.has(name) == (group.has(name) and not is_hit(domains, outage, name))
  }

  group.filter(name => not is_hit(domains, outage, name))
}

// How many of an outage's domains are of this kind.
pub spec fn failed_count(domains: [Domain], outage: Outage, kind: Text) -> Int {
  domains.count(domain => domain.kind == kind and outage.domains.has(domain.name))
}

pub spec fn is_allowed(domains: [Domain], allowance: Allowance, outage: Outage) -> Bool {
  outage.members.size <= allowance.members and every kind: Text {
    failed_count(domains, outage, kind) <= allowance.count_for(kind)
  }
}

// Whether each domain that an outage names is one of these.
pub spec fn names_only(domains: [Domain], outage: Outage) -> Bool {
  every name in outage.domains {
    any domain in domains { domain.name == name }
  }
}

// Whether an outage is listed as in an answer: real domains, and each list sorted with none twice.
pub spec fn is_listed(domains: [Domain], outage: Outage) -> Bool {
  names_only(domains, outage) and is_ascending(outage.domains) and is_ascending(outage.members)
}

pub spec fn has_kind(domains: [Domain], kind: Text) -> Bool {
  any domain in domains { domain.kind == kind }
}

pub spec fn has_kinds(domains: [Domain], allowance: Allowance) -> Bool {
  every given in allowance.domains { has_kind(domains, given.0) }
}

pub spec fn allows_nothing(allowance: Allowance) -> Bool {
  allowance.members == 0 and every kind: Text { allowance.count_for(kind) == 0 }
}

proof fn only_members_are_hit(domains: [Domain], outage: Outage) {
  require every kind: Text { failed_count(domains, outage, kind) <= 0 }
  claim members_hit(domains, outage) == outage.members

  prove every domain in domains { not outage.domains.has(domain.name) } by {
    prove failed_count(domains, outage, domain.kind) <= 0
  }
}
