// A raid: what was sent, and what came of it.
import ./garden { Lettuces }
import ./layout { Layout }
import ./snails { Basket }

// Everything that's fixed when a raid is sent. `layout` and `lettuces` are the defender's, as they
// stood then.
pub data Orders {
  raider: Text,
  defender: Text,
  sent_at: Moment,
  due_at: Moment,
  layout: Layout,
  lettuces: Lettuces,
  basket: Basket,
}

pub data Raid { orders: Orders }
