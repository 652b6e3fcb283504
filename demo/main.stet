// A help panel with room for four articles learns what simulated visitors want.
import random
import shortlist { Learner, Pin }

// The chance that an article suits a visitor who reaches it. The learner is never told these.
table true_appeal(article: Str) -> F64 {
  "Reset password" => 0.45
  "Track an order" => 0.30
  "Refunds"        => 0.20
  else             => 0.04
}

const articles: List<Text> = [
  "About us", "Careers", "Gift cards", "Privacy", "Refunds", "Track an order", "Reset password",
  "Contact us",
]

fn main() {
  var learner = Learner<Text>.new(size: 4), rng = random.new(1)
  pins = [Pin<Text> { item: "Contact us", position: 3 }]

  for visit in 1..=3000 {
    showing = learner.show(articles, pins)
    if visit is 1..=6 | 30 | 300 | 3000 {
      Console.print("Visit {"{visit}".pad_start(4)}: {showing.items.join(" | ")}")
    }

    // The visitor reads from the top until something suits, and may choose nothing.
    chosen = showing.items.find_where(article => rng.chance(true_appeal(article)))
    learner.record(showing, chosen)
  }

  Console.print("\nArticle         Chosen  Passed over  Estimate  Truth")
  for article in articles {
    tally = learner.tally(article)
    counts = "{tally.chosen}".pad_start(8) + "{tally.passed_over}".pad_start(13)
    estimate = learner.optimistic_appeal(article).to_fixed(2).pad_start(10)
    Console.print("{article.pad_end(14)}{counts}{estimate}   {true_appeal(article).to_fixed(2)}")
  }
}
