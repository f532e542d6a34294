// Builds a table of which aisle each product is in, saves it, and looks products up as a handheld
// scanner would, with only the saved bytes.

import keyless { Entry, Table }

type Aisle = fruit | bakery | dairy

data Product { name: Text, aisle: Aisle }

fn catalog() -> List<Product> {
  var products = List<Product>()
  for (kind, aisle) in [("apple", Aisle.fruit), ("loaf", Aisle.bakery), ("cheese", Aisle.dairy)] {
    for number in 0..30_000 {
      products.push(Product { name: "{kind} no. {number}", aisle })
    }
  }

  products
}

// This runs on a machine that has room for the names.
fn saved_table(products: [Product]) -> List<u8> {
  entries = products.map(product => Entry { key: product.name, value: Int(product.aisle) })
  aisles = keyless.build(entries, seeds: [1, 2, 3, 4, 5, 6, 7, 8], fingerprint_bits: 8)
  aisles.to_bytes()
}

fn main() {
  aisles = Table.from_bytes(saved_table(catalog()))
  Console.print(
    "{aisles.key_count.with_commas()} products in {aisles.byte_size().with_commas()} bytes"
  )
  Console.print("{aisles.bits_per_key().to_fixed(2)} bits per key")
  Console.print(
    "{(100.0 * aisles.false_accept_chance()).to_fixed(2)}% of unknown names get an aisle"
  )

  for name in ["apple no. 7", "cheese no. 29999", "umbrella"] {
    answer = if aisles.get(name) is some(value) { Aisle.all[value].name } else { "not sold here" }
    Console.print("{name}: {answer}")
  }
}
