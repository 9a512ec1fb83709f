import ./rules/caption { caption_of }

test "no explanation names a part that isn't joined to the thing that it explains" {
  check_explanations(Dam(each(1, 2, 3)))
}

pub fn check_explanations(dam: Dam) {
  plan = dam.plan
  for thing in plan.things() {
    caption = caption_of(plan, thing)
    joined = (caption.fed_by + caption.feeds).map(mention => plan.parts[mention.part].kind)
    text = explain(dam, thing).lower_ascii()
    for kind in Kind.all {
      if text.contains(kind.title.lower_ascii()) { expect joined.has(kind) }
    }
  }
}

expect about_losses(1) == "1 part has lost power or water."
expect about_losses(2) == "2 parts have lost power or water."
