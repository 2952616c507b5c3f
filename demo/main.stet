// A program that uses the package. It makes test queries for a shop's search box, and leaves the
// model number alone.
import random
import typos

fn main() {
  query = "The Coffee Grinder KG-79 with steel burrs"
  protected = typos.occurrences(query, "KG-79")
  var rng = random.new(2027)

  for budget in 1..=4 {
    numbers = List.filled_by(budget, _ => rng.next())
    mistyped = typos.mistype(query, typos.qwerty, budget, numbers, protected)
    Console.print(mistyped.text)
    for slip in mistyped.slips {
      Console.print("  {slip.kind.name} at {slip.span.start}: '{slip.intended}' -> '{slip.typed}'")
    }
  }
}
