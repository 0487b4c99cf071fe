expect quoted("Zoë Ltd") == `"Zoë Ltd"`
expect quoted(`5" \ nail`) == `"5\" \\ nail"`
expect quoted("a\nb\u{a0}c\u{202e}") == `"a\u{000a}b\u{00a0}c\u{202e}"`

expect named("post_code") == "post_code"
expect named("Post code") == `"Post code"`
expect named("") == `""`
