// The keys that most of the timings use, which are the orders of a few tenants.

pub const tenants = 10

pub fn order_key(tenant: Int, order: Int) -> Text {
  "tenant/{1000 + tenant}/orders/{1_000_000_000 + order}"
}
