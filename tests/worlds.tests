import chronicles { Template, World, WorldError, adds, anyone, fact, holds, lacks, removes }
import ./support/village { Deed, Tie, lending, village }

test "a world keeps what it was given" {
  world = village()
  expect world.characters.keys() == ["Ann", "Bo", "Cy"]
  expect world.templates.keys() == [:lends, :repays, :prospers]
  expect world.is_matter(fact(:owes, ["Bo", "Ann"])) and not world.is_matter(fact(:rich, ["Ann"]))
}

test "characters are named once, and facts are about them" {
  expect World<Deed, Tie>.new(["Ann", "Ann"], [], []) fails :duplicate_character("Ann")
  expect village(facts: [fact(:owes, ["Ann", "Di"])]) fails :unknown_character("Di")
}

test "each kind of event has one template" {
  expect village([lending, lending]) fails :duplicate_kind(:lends)
}

test "a relation always has the same number of characters" {
  expect village(facts: [fact(:owes, ["Ann"])]) fails :mixed_sizes(:owes)
  expect village([], [fact(:rich, ["Ann"]), fact(:rich, [])]) fails :mixed_sizes(:rich)
  expect village([
    Template { ..lending, conditions: [lacks(:owes, ["debtor"])] },
  ]) fails :mixed_sizes(:owes)
  expect village([Template { ..lending, effects: [adds(:rich, [])] }]) fails :mixed_sizes(:rich)
}

test "a world's mistake is put into words" {
  expect "{WorldError<Deed, Tie>.duplicate_character("Ann")}" == `two characters are named "Ann"`
  expect "{WorldError<Deed, Tie>.unknown_character("Di")}"
    == `a starting fact names "Di", who isn't a character`
  expect "{WorldError<Deed, Tie>.duplicate_kind(:lends)}" == "there are two templates for lends"
  expect "{WorldError<Deed, Tie>.mixed_sizes(:owes)}"
    == "owes is used with different numbers of characters"
}

fn complaint(template: Template<Deed, Tie>) -> Text? {
  _ = village([template]) catch error { return "{error}" }
  none
}

test "a template's mistake is named" {
  expect complaint(Template { ..lending, roles: ["lender", "debtor", "lender"] })
    == `the template for lends lists the role "lender" twice`
  expect complaint(Template { ..lending, conditions: [holds(:rich, ["lnder"])] })
    == `the template for lends uses the role "lnder" without listing it`
  expect complaint(Template { ..lending, effects: [adds(:rich, ["Ann"])] })
    == `the template for lends uses the role "Ann" without listing it`
  expect complaint(Template { ..lending, roles: ["lender", "debtor", anyone] })
    == "the template for lends lists `anyone` as a role"
  expect complaint(Template { ..lending, effects: [adds(:rich, [anyone])] })
    == "the template for lends uses `anyone` in an effect that adds a fact"
  expect complaint(Template { ..lending, effects: [removes(:owes, [anyone, "lnder"])] })
    == `the template for lends uses the role "lnder" without listing it`
  expect complaint(Template {
    ..lending,
    effects: [removes(:rich, ["lender"]), adds(:rich, ["lender"])],
  }) == "the template for lends adds and removes the same fact"
}
