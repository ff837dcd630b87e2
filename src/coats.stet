// The coats in the cloakroom. There's one of each cut in each color, so no two look alike.
import random

pub const hook_count = 36

// A position on the rail, counted from 0. The player sees it counted from 1.
pub type Hook = Int where 0 <= it < hook_count

pub type Color = red | gold | green | blue | plum | gray
pub type Cut = cape | trench | parka | fur | tails | poncho
pub data Coat { color: Color, cut: Cut }

pub Coat is Shown {
  fn text(self) -> Text { "{@color.name} {@cut.name}" }
}

pub fn hook_label(hook: Hook) -> Text { (hook + 1).zero_pad(2) }

pub spec fn are_all_different(coats: [Coat]) -> Bool {
  every i in 0..coats.size {
    every j in 0..coats.size { i == j or coats[i] != coats[j] }
  }
}

// Returns a coat for each hook, in a random order.
pub fn shuffled(edit rng: random.Rng) -> List<Coat> {
  claim result.size == hook_count and are_all_different(result)

  var coats = List.filled_by(hook_count, n => Coat { color: Color.all[n / 6], cut: Cut.all[n % 6] })
  rng.shuffle(edit coats)
  coats
}

test "no two coats look alike" (seed: u32) {
  var rng = random.new(seed)
  expect Set.of(shuffled(edit rng).map(coat => "{coat}")).size == 36
}
