// Which parts a caption names.
import ./catalog { Medium }
import ./plan { Conduit, Plan, Thing }

// A part that's at the other end of a conduit, and what joins it.
pub data Mention { part: Int, medium: Medium }

pub data Caption { title: Text, fed_by: List<Mention>, feeds: List<Mention> }

pub fn caption_of(plan: Plan, thing: Thing) -> Caption {
  // A part's caption leaves out none of its conduits, and names nothing that no conduit joins.
  claim if thing is :part(part) {
    every other: Mention {
      result.fed_by.has(other) == is_joined(plan, other.part, part, other.medium)
        and result.feeds.has(other) == is_joined(plan, part, other.part, other.medium)
    }
  }

  // A conduit's caption names its own two ends.
  claim if thing is :conduit(id) {
    result.fed_by.size == 1
      and result.fed_by[0].part == plan.conduits[id].from
      and result.feeds.size == 1
      and result.feeds[0].part == plan.conduits[id].to
  }

  match thing {
    :part(part) => Caption {
      title: name_of(plan, part),
      fed_by: plan.conduits.filter(conduit => conduit.to == part).map(source),
      feeds: plan.conduits.filter(conduit => conduit.from == part).map(destination),
    }
    :conduit(id) => {
      conduit = plan.conduits[id]
      Caption {
        title: conduit.medium.title,
        fed_by: [source(conduit)],
        feeds: [destination(conduit)],
      }
    }
  }
}

// The parts that are named, in order, and each once.
pub fn Caption.parts(self) -> List<Int> {
  var parts = List<Int>()
  for mention in @fed_by + @feeds {
    if not parts.has(mention.part) { parts.push(mention.part) }
  }

  parts
}

spec fn is_joined(plan: Plan, from: Int, to: Int, medium: Medium) -> Bool {
  any conduit in plan.conduits {
    conduit.from == from and conduit.to == to and conduit.medium == medium
  }
}

fn source(conduit: Conduit) -> Mention { Mention { part: conduit.from, medium: conduit.medium } }
fn destination(conduit: Conduit) -> Mention { Mention { part: conduit.to, medium: conduit.medium } }

// Parts of one kind are numbered, so that a name never means two of them.
pub fn name_of(plan: Plan, part: Int) -> Text {
  kind = plan.parts[part].kind
  if plan.parts.count(other => other.kind == kind) == 1 { return kind.title }

  "{kind.title} {plan.parts[..part].count(other => other.kind == kind) + 1}"
}
