import ./helpers { record }

// Returns the values that pass the test, out of a fixed few.
fn passing(take test: Test) -> List<Text> {
  values: List<Text> = ["", " ", "120", "BT1 4AA", "PO Box", "a@box.org", "Boxer", "Zoë-Box"]
  condition = Condition { field: "x", test }
  values.filter(value => condition.holds(record("x={value}|y=120")))
}

expect passing(:equals("")) == [""]
expect passing(:equals("Boxer")) == ["Boxer"]
expect passing(:same_as("y")) == ["120"]
expect passing(:same_as("missing")).is_empty()
expect passing(:has_word("Box")) == ["PO Box", "Zoë-Box"]
expect passing(:has_word("Zo")).is_empty()
expect passing(:has_word("")).is_empty()
expect passing(:has_word("PO Box")).is_empty()
expect passing(:starts_with("B")) == ["BT1 4AA", "Boxer"]
expect passing(:contains("@")) == ["a@box.org"]
expect passing(:all_digits) == ["120"]
expect passing(:has_digit) == ["120", "BT1 4AA"]
expect passing(:has_no_digit) == [" ", "PO Box", "a@box.org", "Boxer", "Zoë-Box"]
expect passing(:filled) == [" ", "120", "BT1 4AA", "PO Box", "a@box.org", "Boxer", "Zoë-Box"]

fn worded(take test: Test) -> Text { Condition { field: "city", test }.text() }

expect worded(:equals("")) == "city is blank"
expect worded(:equals("blank")) == `city is "blank"`
expect worded(:same_as("Home town")) == `city is the same as "Home town"`
expect worded(:has_word("St")) == `city has the word "St"`
expect worded(:starts_with("L")) == `city starts with "L"`
expect worded(:contains("@")) == `city contains "@"`
expect worded(:all_digits) == "city is all digits"
expect worded(:has_digit) == "city has a digit"
expect worded(:has_no_digit) == "city is text with no digit"
expect worded(:filled) == "city isn't blank"
