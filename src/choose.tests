import ./helpers { changed, unchanged }
import ./history { Entry, reviews_in }

fn chosen(history: [Entry], settings: Settings = Settings { min_support: 3 }) -> List<Text> {
  choose_rules(reviews_in(history), settings).map(rule => rule.text())
}

expect chosen([]).is_empty()
expect chosen(unchanged(9, "a=1")).is_empty()

test "a replacement needs the minimum support" {
  expect chosen(changed(2, "a=UK", "a=GB")).is_empty()
  expect chosen(changed(3, "a=UK", "a=GB")) == [`When a is "UK", set a to "GB".`]
}

test "known values are replaced one by one, though a broader rule would fit the reviews" {
  expect chosen(changed(3, "a=U.K.", "a=GB") + changed(4, "a=UK", "a=GB") + unchanged(9, "a=GB"))
    == [`When a is "UK", set a to "GB".`, `When a is "U.K.", set a to "GB".`]
}

test "approved records count against a rule" {
  history = changed(9, "a=UK", "a=GB") + unchanged(1, "a=UK")
  expect chosen(history, Settings { min_accuracy: 0.9 }).size == 1
  expect chosen(history, Settings { min_accuracy: 0.9001 }).is_empty()
}

test "a field can be set from another one" {
  history = changed(4, "code=BT#|area=#", "code=BT#|area=NI") + unchanged(4, "code=BS#|area=#")
  expect chosen(history) == [`When code starts with "BT", set area to "NI".`]
}

test "a repeated line is cleared" {
  history = changed(4, "a=#|b=#", "a=#|b=") + unchanged(4, "a=#|b=1#") + unchanged(4, "a=1#|b=#")
  expect chosen(history) == ["When b is the same as a, clear b."]
}

test "a swap is one rule, and not one for each field" {
  history = changed(4, "a=GBP|b=GB", "a=GB|b=GBP") + unchanged(4, "a=GB|b=GBP")
  expect chosen(history) == [`When a is "GBP", swap a with b.`]
}

test "a swap can be predicted by what a value looks like" {
  history =
    changed(4, "mail=#|phone=a#@b#", "mail=a#@b#|phone=#") + unchanged(4, "mail=#|phone=a#b#")
  expect chosen(history) == [`When phone contains "@", swap mail with phone.`]
}

test "a rule can rely on an earlier one to take the records that it would get wrong" {
  history = changed(4, "a=|b=Acme", "a=41|b=Acme")
    + ["P", "Q", "R", "S", "T"].flat_map(name => changed(1, "a=|b={name}", "a=99|b={name}"))

  expect chosen(history) == [`When b is "Acme", set a to "41".`, `When a is blank, set a to "99".`]
}

test "two conditions are found together, though neither predicts anything alone" {
  history = changed(3, "a=x|b=p|c=1", "a=x|b=p|c=")
    + changed(4, "a=y|b=q|c=1", "a=y|b=q|c=")
    + unchanged(4, "a=x|b=q|c=1")
    + unchanged(4, "a=y|b=p|c=1")

  expect chosen(history)
    == [`When a is "y" and b is "q", clear c.`, `When a is "x" and b is "p", clear c.`]

  expect chosen(history, Settings { min_support: 3, max_conditions: 1 }).is_empty()
}

test "three conditions are found only if they're allowed" {
  history = changed(5, "a=1|b=2|c=3", "a=9|b=2|c=3")
    + ["a=0|b=2|c=3", "a=1|b=0|c=3", "a=1|b=2|c=0"].flat_map(fields => unchanged(5, fields))

  expect chosen(history).is_empty()
  expect chosen(history, Settings { max_conditions: each(3, Int.max_value()) })
    == [`When a is "1" and b is "2" and c is "3", set a to "9".`]
}

test "approved records that have something in common become an exception" {
  history = ["web", "post", "fax"].flat_map(by => changed(2, "a=UK|by={by}", "a=GB|by={by}"))
    + unchanged(4, "a=GB|by=web")

  expect chosen(history + unchanged(3, "a=UK|by=customs"))
    == [`When a is "UK", set a to "GB", unless by is "customs".`]

  // With less than the minimum support, they can't be explained away.
  expect chosen(history + unchanged(2, "a=UK|by=customs")).is_empty()
}

test "an exception needs the minimum support, however high that is" {
  settings = Settings { min_support: 30 }
  history = ["web", "post", "fax"].flat_map(by => changed(20, "a=UK|by={by}", "a=GB|by={by}"))
    + ["web", "post", "fax"].flat_map(by => unchanged(20, "a=FR|by={by}"))
    + unchanged(40, "a=GB|by=customs")

  expect chosen(history + unchanged(30, "a=UK|by=customs"), settings)
    == [`When a is "UK", set a to "GB", unless by is "customs".`]

  expect chosen(history + unchanged(29, "a=UK|by=customs"), settings).is_empty()
}

test "a rule is found among hundreds of commoner conditions that predict nothing" {
  noise = List.filled_by(300, n => "f{n}=v{n}").join("|")
  history = changed(3, "x=p|z=old|{noise}", "x=p|z=|{noise}")
    + changed(2, "x=q|z=old|{noise}", "x=q|z=|{noise}")
    + unchanged(9, "x=q|z=old|{noise}")

  expect chosen(history) == [`When x is "p", clear z.`]
}

const lenient = Settings { min_support: 3, min_accuracy: 0.6 }

test "a rule waits only if the minimum support of its mistakes would be put right" {
  history =
    changed(20, "x=p|z=#", "x=p|z=a") + changed(4, "y=q|z=#", "y=q|z=b") + unchanged(20, "z=#")
  (broad, narrow) = (`When x is "p", set z to "a".`, `When y is "q", set z to "b".`)
  expect chosen(history + changed(2, "x=p|y=q|z=#", "x=p|y=q|z=b"), lenient) == [broad, narrow]
  expect chosen(history + changed(3, "x=p|y=q|z=#", "x=p|y=q|z=b"), lenient) == [narrow, broad]
}

test "a rule waits only for one that changes fewer records" {
  // The first rule changes 23 records, and is worth more than the second in both lists.
  history = changed(20, "x=p|z=#", "x=p|z=a")
    + changed(3, "x=p|y=q|z=#", "x=p|y=q|z=b")
    + changed(13, "y=q|z=#", "y=q|z=b")
    + unchanged(40, "z=#")

  settings = Settings { ..lenient, max_conditions: 1 }
  (broad, narrow) = (`When x is "p", set z to "a".`, `When y is "q", set z to "b".`)
  expect chosen(history + unchanged(6, "y=q|z=#"), settings) == [narrow, broad]
  expect chosen(history + unchanged(7, "y=q|z=#"), settings) == [broad, narrow]
}

test "a rule doesn't wait for one that fixes another field of the same records" {
  history = changed(20, "x=p|z=#", "x=p|z=a") + changed(3, "x=p|y=q|z=#", "x=p|y=r|z=#")
  expect chosen(history + unchanged(20, "z=#"), Settings { ..lenient, max_conditions: 1 })
    == [`When x is "p", set z to "a".`, `When y is "q", set y to "r".`]
}

test "a narrower rule doesn't go ahead of a plain replacement for its own action" {
  history = changed(20, "x=p|z=#", "x=p|z=a")
    + changed(3, "x=p|z=U#", "x=p|z=GB")
    + changed(3, "z=UK", "z=GB")
    + unchanged(20, "z=#")

  expect chosen(history, lenient) == [
    `When z is "UK", set z to "GB".`,
    `When z starts with "U", set z to "GB".`,
    `When x is "p", set z to "a".`,
  ]
}

test "two broad rules can each wait for a narrower rule with the other's action" {
  history = changed(30, "x=p|z=#", "x=p|z=a")
    + changed(3, "x=p|y=s|z=#", "x=p|y=s|z=b")
    + changed(20, "x=q|z=#", "x=q|z=b")
    + changed(4, "x=q|y=t|z=#", "x=q|y=t|z=a")
    + unchanged(30, "z=#")

  expect chosen(history, Settings { ..lenient, max_conditions: 1 }) == [
    `When y is "t", set z to "a".`,
    `When x is "q", set z to "b".`,
    `When y is "s", set z to "b".`,
    `When x is "p", set z to "a".`,
  ]
}

test "a rule doesn't wait for a swap that can't run on its mistakes" {
  // The first rule takes y in three records that were swapped, and which the second gets wrong.
  history = changed(40, "w=1|y=#|z=1#", "w=1|y=e|z=1#")
    + changed(3, "v=1|w=1|x=p|y=d#|z=e", "v=1|w=1|x=p|y=e|z=d#")
    + changed(20, "x=p|y=#|z=1#", "x=p|y=#|z=a")
    + changed(4, "v=1|y=#|z=1#", "v=1|y=1#|z=#")
    + unchanged(40, "y=#|z=1#")

  expect chosen(history, Settings { ..lenient, max_conditions: 1 }) == [
    `When w is "1", set y to "e".`,
    `When x is "p", set z to "a".`,
    `When v is "1", swap y with z.`,
  ]
}

test "two conditions that prevent no mistake can let a rule pass the test for luck" {
  // The records with x=1 only stand out among those that have both of the others.
  history = changed(10, "x=1|y=2|z=3|t=old", "x=1|y=2|z=3|t=")
    + unchanged(10, "y=2|z=3|t=old")
    + ["y=2", "z=3"].flat_map(one => {
      changed(200, "{one}|t=old", "{one}|t=") + unchanged(15, "{one}|t=old")
    })

  settings = Settings { max_conditions: 3 }
  rule = `When x is "1" and y is "2" and z is "3", clear t.`
  others = changed(1, "x=1|y=2|t=old", "x=1|y=2|t=") + changed(1, "x=1|z=3|t=old", "x=1|z=3|t=")
  expect chosen(history + others, settings) == [rule]

  // It's the same if an earlier rule has taken the records that those conditions leave out.
  taken = changed(1, "x=1|y=2|t=odd", "x=1|y=2|t=")
    + changed(1, "x=1|z=3|t=odd", "x=1|z=3|t=")
    + changed(9, "t=odd", "t=")

  expect chosen(history + taken, settings) == [`When t is "odd", clear t.`, rule]
}

// The rest are about ties. Where it can, each has the rule that should lose win on the later points
// of preference.

test "between rules of equal worth, the one with fewer conditions is preferred" {
  // 'x is "1" and y is "2"' would get all six, and make no mistake.
  history = changed(4, "w=3|x=1|y=2|z=old", "w=3|x=1|y=2|z=")
    + changed(2, "w=|x=1|y=2|z=old", "w=|x=1|y=2|z=")
    + unchanged(1, "w=3|x=|y=|z=old")
    + unchanged(6, "w=|x=1|y=|z=old")
    + unchanged(6, "w=|x=|y=2|z=old")

  expect chosen(history, lenient).first() == `When w is "3", clear z.`
}

test "between rules of equal worth, the one with fewer mistakes is preferred" {
  // 'x is "q"' would get five right and one wrong.
  history = changed(4, "x=q|y=p#|z=old", "x=q|y=p#|z=")
    + changed(1, "x=q|z=old", "x=q|z=")
    + unchanged(1, "x=q|z=old")
    + unchanged(9, "z=old")

  expect chosen(history, lenient) == [`When y starts with "p", clear z.`]
}

test "between rules of equal worth, the one with no exception is preferred" {
  // 'unless z is "keep"' would fit too.
  history = changed(2, "x=1|y=p#|z=old", "x=1|y=p#|z=")
    + changed(2, "x=1|y=p#|z=7", "x=1|y=p#|z=")
    + unchanged(4, "x=1|y=|z=keep")
    + unchanged(4, "x=|y=p#|z=old")
    + unchanged(4, "x=|y=p#|z=7")

  expect chosen(history) == [`When x is "1" and y starts with "p", clear z.`]
}

test "between rules of equal worth, the one that asks about the changed field is preferred" {
  history = changed(3, "x=p|z=q#", "x=p|z=") + unchanged(3, "x=r|z=s#")
  expect chosen(history) == [`When z starts with "q", clear z.`]
}

test "between rules of equal worth, an exact value is preferred to a pattern" {
  history = changed(3, "x=p#|y=q|z=old", "x=p#|y=q|z=") + unchanged(3, "x=r#|y=s|z=old")
  expect chosen(history) == [`When y is "q", clear z.`]
}

test "a match with another field comes after an exact value, and before a word" {
  history = changed(3, "x=p|z=p", "x=p|z=") + unchanged(3, "x=r#|z=s#")
  expect chosen(history) == [`When z is "p", clear z.`]

  varied = changed(3, "x=p #|z=p #", "x=p #|z=") + unchanged(3, "x=r#|z=s#")
  expect chosen(varied) == ["When z is the same as x, clear z."]
}

test "of the fields that fit the same reviews, the first is used, unless another is being changed" {
  history = changed(3, "a=p#|b=q|c=r|z=#", "a=p#|b=q|c=r|z=new") + unchanged(3, "a=s#|b=t|c=u|z=#")
  expect chosen(history) == [`When b is "q", set z to "new".`]

  cleared = changed(3, "b=#|c=#", "b=#|c=") + changed(3, "x=#|y=#", "x=|y=#")
  expect chosen(cleared + unchanged(3, "b=#|c=1#|x=#|y=1#"))
    == ["When c is the same as b, clear c.", "When x is the same as y, clear x."]
}

test "rules of equal worth for different actions are put in the same order of preference" {
  // Setting z to "a" would get five right, and get wrong one that the other rule puts right.
  history = changed(5, "x=p|z=#", "x=p|z=a")
    + changed(1, "x=p|y=q|z=#", "x=p|y=q|z=b")
    + changed(3, "y=q|z=#", "y=q|z=b")
    + unchanged(9, "z=#")

  expect chosen(history, lenient)
    == [`When y is "q", set z to "b".`, `When x is "p", set z to "a".`]
}

test "a field that's always empty gives the same rules as one that's missing" {
  with_empty = changed(2, "a=|b=", "a=1|b=") + changed(2, "a=x|b=", "a=1|b=")
  without = changed(2, "a=", "a=1") + changed(2, "a=x", "a=1")
  expect chosen(with_empty) == chosen(without)
}

test "the order of the reviews doesn't decide between rules that are equally good" {
  // The first two reviews have the same words as the next two, in the other order.
  words = changed(2, "x=# ab cd|z=old", "x=# ab cd|z=")
    + changed(2, "x=9# cd ab|z=old", "x=9# cd ab|z=")
    + unchanged(4, "x=# ef|z=old")

  expect chosen(words) == [`When x has the word "ab", clear z.`]
  expect chosen(words.reversed()) == chosen(words)

  values = changed(3, "x=p|z=old", "x=p|z=")
    + changed(3, "x=q|z=old", "x=q|z=")
    + unchanged(9, "x=r|z=old")
  expect chosen(values) == [`When x is "p", clear z.`, `When x is "q", clear z.`]
  expect chosen(values.reversed()) == chosen(values)
}
