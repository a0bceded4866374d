// The logbook's six lines and their marks. lines.css sets the width of a column and the height of a
// line, so places are given here in those.
import browser
import ../livery
import ../rules/card { Card, CardId }
import ../rules/clubs { Club, all_clubs }
import ../rules/comparison { Order, order }
import ../rules/logbook { Act, Logbook }
import ../world/reading { Reading }
import ./labels { InLivery }
import ./timeline { Spot, Timeline, Trip }
import ./words

table Shape | words: Str {
  stamp     | "wrote"
  disc      | "opened"
  ring      | "held"
  cross     | "threw away"
}

table shape_of(act: Act) -> Shape {
  :wrote       => :stamp
  :opened(_)   => :disc
  :held        => :ring
  :thrown_away => :cross
}

// Scrolls on by this many times what's in view.
pub fn scroll(windows: F64) {
  scroller = document.get_element_by_id("logbook-lines") else return
  scroller.scroll_by(windows * F64(scroller.client_width), 0)
}

// Brings the chosen card's writing into view, with as much of what followed as there's room for.
pub fn show_chosen() {
  Window.scroll_into_view("story-end")
  Window.scroll_into_view("story-start")
}

// Most mice have only an upright wheel.
fn turn_wheel(event: PointerEvent) {
  if event.ctrl or event.dy.abs() <= event.dx.abs() { return }
  event.prevent_default()
  scroll(event.dy / event.width)
}

pub view Lines(logbook: Logbook, reading: Reading, on.choose: CardId) {
  live timeline = Timeline(logbook.marks)
  live digits = "{logbook.cards.map(card => card.id.number).max() else 0}".size
  live orders = Map.of(logbook.cards, card => (card.id, order(card, reading.leading())))
  live story = @timeline.story(reading.chosen)

  <div class="lines" style.--digits={@digits} style.--columns={@timeline.width}>
    <div class="names" aria-hidden="true">
      for club in all_clubs { <InLivery club={club}><Name club={club}/></InLivery> }
    </div>
    <div
      id="logbook-lines"
      class="scroller"
      role="group"
      aria-label="What each mailbox did"
      tabindex="0"
      autofocus
      on.wheel={turn_wheel(event)}
    >
      <div class="sheet">
        for club in all_clubs {
          (red, green, blue) = livery.channels(club)
          <div
            class="line"
            role="group"
            aria-label={livery.name(club)}
            style.color="rgb({red} {green} {blue})"
          >
            for at, spot in @timeline.line(club) key at {
              <MarkButton
                spot={spot}
                order={@orders.get(spot.mark.id) else panic("each mark's card is kept")}
                is_chosen={spot.mark.id == reading.chosen.id or spot.mark.id == reading.anchor?.id}
                on.click={on.choose(spot.mark.id)}
              />
            }
          </div>
        }
        <div class="trips"><Trips timeline={@timeline} card={reading.leading()}/></div>
        if reading.second() is some(card) {
          <div class="trips second"><Trips timeline={@timeline} card={card}/></div>
        }
        <div id="story-start" class="story" style.--column={@story.0}></div>
        <div id="story-end" class="story" style.--column={@story.1}></div>
      </div>
    </div>
  </div>
}

view Name(club: Club) {
  <svg class="pillar" viewBox="0 0 20 34">
    <path d="M2 10a8 8 0 0 1 16 0h1v3h-2v17H3V13H1v-3z" fill="currentColor"/>
    <path d="M6 15h8v2H6zM1 30h18v3H1z" fill="#141a38"/>
    <path d="M7 20h6v5H7z" fill="#f1e7d0"/>
  </svg>
  <span class="name">{livery.name(club)}</span>
}

view MarkButton(spot: Spot, order: Order, is_chosen: Bool, on.click) {
  (mark, shape) = (spot.mark, shape_of(spot.mark.act))
  (red, green, blue) = livery.channels(mark.id.writer)

  <button
    class="mark {order.name}"
    class.chosen={is_chosen}
    tabindex="-1"
    aria-label="{shape.words} {words.title(mark.id)}"
    style.--column={spot.column}
    style.color="rgb({red} {green} {blue})"
    on.click={on.click()}
  >
    <b class="face {shape.name}">"{mark.id.number}"</b>
  </button>
}

view Trips(timeline: Timeline, card: Card) {
  <InLivery club={card.id.writer}>
    for trip in timeline.trips(card) {
      <Arrow trip={trip} writer={card.id.writer}/>
      if trip.opened != trip.landed {
        <div
          class="bar"
          class.endless={trip.opened is none}
          style.--line={trip.club}
          style.--from={trip.landed}
          style.--to={trip.opened else timeline.width}
        ></div>
      }
    }
  </InLivery>
}

view Arrow(trip: Trip, writer: Club) {
  <div
    class="arrow"
    class.rising={trip.club < writer}
    style.--line={min(trip.club, writer)}
    style.--lines={(trip.club - writer).abs()}
    style.--from={trip.written}
    style.--to={trip.landed}
  >
    <span class="head"></span>
  </div>
}

// How the other cards stand to this one.
pub view Key(logbook: Logbook, card: Card) {
  <p class="key">
    <span class="before">"{comparison.count(logbook, :before, card)} before, "</span>
    <span class="after">"{comparison.count(logbook, :after, card)} after, "</span>
    <span class="neither">"{comparison.count(logbook, :neither, card)} neither"</span>
  </p>
}

// What each shape of mark stands for.
pub view Shapes() {
  <ul class="shapes">
    for shape in Shape.all { <li><b class="face {shape.name}"></b>{shape.words}</li> }
  </ul>
}
