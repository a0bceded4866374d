// What has become of a card in the logbook, at each club that it's addressed to.
import ../rules/card { Card, CardId, includes }
import ../rules/clubs { Club }
import ../rules/status
import ./world { World }

// `seconds` run from the card's first landing until the mailbox opened it.
pub type Fate =
  | on_its_way
  | opened_as_it_landed
  | held(missing: List<CardId>)
  | freed(seconds: F64, set_off_by: CardId)

pub fn at_club(world: World, card: Card, reader: Club) -> Fate {
  spec mailbox = world.post.mailboxes[reader]
  claim (result is :opened_as_it_landed | :freed(_, _)) == includes(mailbox.diary.entries, card.id)
  claim (result is :held(_)) == includes(mailbox.held, card.id)

  match status.at_club(world.post, card, reader) {
    :on_its_way(_) => return :on_its_way
    :held(missing, _) => return :held(missing)
    :opened => {}
  }

  marks = world.logbook.marks.filter(mark => mark.id == card.id and mark.club == reader)
  for mark in marks {
    :opened(set_off_by) = mark.act else continue
    if set_off_by == card.id { return :opened_as_it_landed }
    return :freed(mark.time - marks[0].time, set_off_by)
  }

  panic("a card that's kept has a mark for each opening")
}
