// Which parts a caption names.
import ./catalog { Kind, Medium }
import ./plan { Plan, Thing }

part proofs/caption

// A part that's at the other end of a conduit, and what joins it.
pub data Mention { part: Int, medium: Medium, conduit: Int }

pub data Caption { title: Text, fed_by: List<Mention>, feeds: List<Mention> }

pub fn caption_of(plan: Plan, thing: Thing) -> Caption {
  // A part's caption leaves out none of its conduits, and names nothing that no conduit joins.
  claim if thing is :part(part) {
    every other: Mention {
      result.fed_by.has(other) == is_joined(plan, other.part, part, other)
        and result.feeds.has(other) == is_joined(plan, part, other.part, other)
    }
  }

  // It has one line for each of those conduits, under the part's own name.
  claim if thing is :part(part) {
    result.title == name_of(plan, part)
      and result.fed_by.size == plan.conduits.count(conduit => conduit.to == part)
      and result.feeds.size == plan.conduits.count(conduit => conduit.from == part)
  }

  // A conduit's caption names its own two ends, and its own medium.
  claim if thing is :conduit(id) {
    own = plan.conduits[id]
    result.title == own.medium.title
      and result.fed_by == [Mention { part: own.from, medium: own.medium, conduit: id }]
      and result.feeds == [Mention { part: own.to, medium: own.medium, conduit: id }]
  }

  match thing {
    :part(part) => {
      var fed_by = List<Mention>(), feeds = List<Mention>()
      for id, conduit in plan.conduits {
        if conduit.to == part { fed_by.push(source(plan, id)) }
        if conduit.from == part { feeds.push(destination(plan, id)) }
      }

      Caption { title: name_of(plan, part), fed_by, feeds }
    }
    :conduit(id) => Caption {
      title: plan.conduits[id].medium.title,
      fed_by: [source(plan, id)],
      feeds: [destination(plan, id)],
    }
  }
}

// The parts that are named, in order, and each once.
pub fn Caption.parts(self) -> List<Int> {
  claim every part: Int {
    result.has(part)
      == (@fed_by.any(other => other.part == part) or @feeds.any(other => other.part == part))
  }

  claim every i in 0..result.size {
    every j in 0..i { result[i] != result[j] }
  }

  mentions = @fed_by + @feeds
  var parts = List<Int>()
  for at, mention in mentions {
    invariant every part: Int {
      parts.has(part) == mentions[..at].any(other => other.part == part)
    }

    if not parts.has(mention.part) { parts.push(mention.part) }
  }

  parts
}

spec fn is_joined(plan: Plan, from: Int, to: Int, by: Mention) -> Bool {
  conduit = plan.conduits.get(by.conduit) else return false
  conduit.from == from and conduit.to == to and conduit.medium == by.medium
}

fn source(plan: Plan, id: Int) -> Mention {
  Mention { part: plan.conduits[id].from, medium: plan.conduits[id].medium, conduit: id }
}

fn destination(plan: Plan, id: Int) -> Mention {
  Mention { part: plan.conduits[id].to, medium: plan.conduits[id].medium, conduit: id }
}

// Parts of one kind are numbered, so that a name never means two of them.
pub fn name_of(plan: Plan, part: Int) -> Text {
  require 0 <= part < plan.parts.size
  claim never panics
  claim result == label(plan.parts[part].kind.title, number_of(plan, part))

  kind = plan.parts[part].kind
  if plan.parts.count(other => other.kind == kind) == 1 { return kind.title }

  "{kind.title} {plan.parts[..part].count(other => other.kind == kind) + 1}"
}

// This is 0 for the only part of its kind.
spec fn number_of(plan: Plan, part: Int) -> Int {
  kind = plan.parts[part].kind
  if plan.parts.count(other => other.kind == kind) == 1 { return 0 }
  plan.parts[..part].count(other => other.kind == kind) + 1
}

spec fn label(title: [u8], number: Int) -> [u8] {
  if number == 0 { title } else { title + [' '] + signed_decimal(number) }
}

// No two parts share a name.
pub proof fn names_differ(plan: Plan, first: Int, second: Int) {
  require 0 <= first < second < plan.parts.size
  claim name_of(plan, first) != name_of(plan, second)

  spec (a, b) = (plan.parts[first].kind, plan.parts[second].kind)
  titles_differ(a, b)
  labels_differ(a.title, number_of(plan, first), b.title, number_of(plan, second))
}
