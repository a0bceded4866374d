// Tests call clubs and bags what the page calls them, and have its sentences from here.
import ../livery
import ../page/words
import ../rules/bag { Bag }
import ../rules/card { CardId }
import ../rules/clubs { Club }
import ../world/world { World }

pub const amber: Club = 0
pub const beryl: Club = 1
pub const coral: Club = 2
pub const delft: Club = 3
pub const erica: Club = 4
pub const frost: Club = 5

pub const full_mailbox_notice = "A mailbox is full. Nobody will write until its missing bag lands."
pub const no_bag_message = "That card isn’t in a bag. Press N until a bag is framed."
pub const last_route_message = "That route has to stay, or some clubs would be cut off."

// What the logbook says when Erica 4 is compared with Frost 3.
pub const verdict_on_erica_4 = "Neither came before the other. Erica had seen 2 from Frost, and Frost had seen 3 from Erica. Erica 4 was first at Coral, Delft and Erica. Frost 3 was first at Amber, Beryl and Frost."

// What the postcard is headed, such as "Amber 6, to Delft".
pub fn heading_for(id: CardId, reader: Club) -> Text {
  "{words.title(id)}, to {livery.name(reader)}"
}

// The oldest bag that's taking a card to a club, as in `bag_with(world, "Amber 6, to Delft")`.
pub fn bag_with(world: World, heading: Str) -> Bag {
  world.post.bags.first_where(
    bag => bag.addressees.any(club => heading_for(bag.card.id, club) == heading)
  ) else panic("it's in a bag")
}
