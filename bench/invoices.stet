// Made-up invoices, with 12 fields.

import fixrules { Record }
import random

pub fn arriving_record(number: Int, supplier_count: Size, edit rng: random.Rng) -> Record {
  var record = Record()
  record["invoice"] = "INV-{number}"
  record["supplier"] = "Supplier {rng.below(supplier_count)} Ltd"
  record["source"] = ["web", "post", "email", "scan", "customs"][rng.below(5)]
  record["country"] = ["GB", "GB", "GB", "GB", "UK", "IE", "FR", "US"][rng.below(8)]
  record["currency"] = ["GBP", "EUR", "USD"][rng.below(3)]
  record["amount"] = "{rng.below(5000)}.{rng.below(100).zero_pad(2)}"
  record["account"] = "{1000 + rng.below(500)}"
  record["street"] = "{rng.below(200)} Road{rng.below(3000)} Street"
  record["postcode"] =
    "{["BT", "BS", "LS", "NE", "SW"][rng.below(5)]}{rng.below(30)} {rng.below(9)}AA"
  record["phone"] = if rng.below(20) == 0 { "N/A" } else { "0{rng.below(1_000_000_000)}" }
  record["email"] = "desk{rng.below(9000)}@firm{rng.below(900)}"
  record["note"] = if rng.below(2) == 0 { "" } else { "see order {rng.below(100_000)}" }
  record
}

pub fn supplier_number(record: Record) -> Int {
  record["supplier"].split(' ').get(1)?.to_int() else panic("a supplier has a number")
}
